// A short guide for someone who has never met a mixing desk.
import icons { Icon }
import widgets/dialog
import ./rules/request { tolerance }
import ./rules/signal { ceiling }

pub view HelpButton() {
  var is_open = false

  <button type="button" class="small ghost" on.click={@is_open = true}>
    <Icon name={icons.book_open}/>"Guide"
  </button>
  if @is_open {
    <dialog.Dialog class="guide" aria-label="How the desk works" on.close={@is_open = false}>
      <header>
        <h2>"How the desk works"</h2>
        <button type="button" on.click={@is_open = false}>"Close"</button>
      </header>
      <p>
        "You’re running sound for The Tea Urns. The audience hears the hall speakers, and each "
        "performer hears a floor speaker, or wedge. Give people what they ask for, without moving "
        "anything else in anyone’s mix by more than {tolerance} decibels (dB). Small moves add "
        "up, since everyone remembers the levels that they last agreed to."
      </p>
      <div class="columns"><Controls/><Faults/></div>
      <p>
        "Knocked the wrong knob? " <strong>"Undo"</strong>
        " takes back your latest move, and then the one before, as far as the start of the request. "
        "One sweep of a knob or a fader is one move, and so is Reset. Asking “How’s that?” ends a "
        "sweep. The move comes off the debrief’s list, and there’s no redo. But a bang, feedback or "
        "distortion of your making has been heard, and still costs the third star."
      </p>
      <p class="muted">
        "Drag a knob or a fader up and down, or click it and use the arrow keys. Click a cable’s "
        "tag and then a socket, or drag it there. Click any sound under the stage to follow it."
      </p>
    </dialog.Dialog>
  }
}

view Controls() {
  <section>
    <h3>"A signal’s way through"</h3>
    <dl>
      <Term name="Cable">
        "Takes a sound to one channel. The guitar’s microphone also needs 48V."
      </Term>
      <Term name="Gain">"Lifts it to a working level, for every mix. Aim for 0 on the meter."</Term>
      <Term name="Mute">"Cuts it out of every mix."</Term>
      <Term name="Fader">"Sets its level in the Main mix, once its Main button is on."</Term>
      <Term name="Send">
        "Sets its level in one Aux mix. It ignores the fader, unless that Aux is on Post."
      </Term>
      <Term name="Master">"Sets the level of a whole mix."</Term>
      <Term name="Speaker">"Plays the mix that it’s plugged into, if it’s switched on."</Term>
    </dl>
  </section>
}

view Faults() {
  <section>
    <h3>"What can go wrong"</h3>
    <dl>
      <Term name="Distortion" class="mark-distortion">
        "A stage is pushed past +{ceiling}, and a red lamp lights. Turning down anything after that stage only makes it quieter."
      </Term>
      <Term name="Hiss" class="mark-hiss">
        "A weak signal is lifted too late, along with the desk’s own noise."
      </Term>
      <Term name="Feedback" class="mark-feedback">
        "A microphone hears too much of itself from a speaker. It rings first, and then howls. Nobody accepts either."
      </Term>
      <Term name="Bang" class="mark-bang">
        "A channel is open to every speaker that a sound on it would reach, however quietly. Its plug or its 48V bangs in them all, so mute it first. "
        "A speaker that’s on bangs when its own plug goes in or out, so switch it off first. "
        "A bang can wreck a speaker, and costs the third star."
      </Term>
      <Term name="Change" class="mark-change">
        "Something moves in a mix, and nobody asked for it. Keep each bar under the stage on its gray mark, or bring it to its green one."
      </Term>
    </dl>
  </section>
}

view Term(name: Str, children: view(), ...div) {<div ...><dt>{name}</dt><dd>children()</dd></div>}
