// The request that's being worked on: what's wanted, how it's going, and the musician's answer.
import icons { Icon }
import widgets/dialog
import ../debrief/moves { describe_move }
import ../practice
import ../rules/band { Listener, all_parts }
import ../rules/goals { Goal }
import ../rules/round { Round }
import ../rules/signal { inaudible }
import ../stage/faces { Head, Mood, mood_of }
import ./wording { complaint, describe_goal, describe_tolerance, hint_for, name_of }

pub view RequestCard(round: Round) {
  live number = practice.session.finished.size + 1
  live total = practice.session.cues.size

  <section class="request verdict-{round.verdict.name}" aria-label="Request">
    <Portrait listener={round.cue.asker} mood={mood_of_asker(round)}/>
    <div class="wanted">
      <div aria-live="polite">
        <p class="asker">"{name_of(round.cue.asker)} · request {@number} of {@total}"</p>
        <h2>"“{round.cue.words}”"</h2>
        if practice.session.was_set_afresh() {
          <p class="afresh">"The desk has been set up afresh for this request."</p>
        }
      </div>
      <Checklist round={round}/>
    </div>
    <Answer round={round} key={@number}/>
    <Buttons round={round} is_last={@number == @total}/>
  </section>
}

fn mood_of_asker(round: Round) -> Mood {
  from_sound = mood_of(round.rig, round.cue.asker)
  has_complained = round.verdict == :refused or not round.cue.mishaps.is_empty()
  is_waiting = has_complained and round.verdict != :accepted
  if from_sound == :happy and is_waiting { :doubtful } else { from_sound }
}

view Portrait(listener: Listener, mood: Mood) {
  <svg class="portrait" viewBox="-32 -37 64 64" aria-hidden="true">
    <Head listener={listener} mood={mood}/>
  </svg>
}

view Checklist(round: Round) {
  live troubles = round.request.troubles(round.rig)
  live goals = round.request.goals.filter(has_its_own_item)
  live silences = round.request.goals.filter(goal => goal is :stays_silent(_))

  <ul class="checklist">
    for index, goal in @goals key index {
      <Check is_done={goal.is_reached(round.rig)} text={describe_goal(goal, round)}/>
    }
    if @silences.first() is some(goal) {
      <Check
        is_done={@silences.all(it => it.is_reached(round.rig))}
        text={describe_goal(goal, round)}
      />
    }
    if all_parts().any(part => not round.request.frees(part)) {
      <Check is_done={@troubles.all(it => it.fault != :change)} text={describe_tolerance(round)}/>
    }
    <Check is_done={@troubles.all(it => it.fault == :change)} text="Clean sound"/>
  </ul>
}

// The parts that stay silent share an item, and those that fall silent do so by being packed away.
fn has_its_own_item(goal: Goal) -> Bool {
  match goal {
    :any_mix(_) | :stays_silent(_) => false
    :level(_, _, high) => high > inaudible
    else => true
  }
}

view Check(is_done: Bool, text: Str) {
  <li class={if is_done { "done" } else { "to-do" }}>
    <span role="img" aria-label={if is_done { "Done:" } else { "Not yet:" }}>
      <Icon name={if is_done { icons.check } else { icons.circle_dashed }}/>
    </span>
    {text}
  </li>
}

view Answer(round: Round) {
  // Someone on the first lesson has never seen the desk, and shouldn't have to ask for hints.
  var shows_hint = practice.lesson == :first_sound

  <div class="answer" role="status">
    if round.verdict == :accepted {
      <p><strong>"“That’s it, thank you!” "</strong>{round.cue.moral}</p>
    } else if round.verdict == :refused and complaint(round) is some(said) {
      <p><strong>"{name_of(said.from)}: "</strong>"“{said.words}”"</p>
    }
    if round.verdict != :accepted {
      if @shows_hint {
        <p class="hint">{hint_for(round)}</p>
      } else {
        <button type="button" class="small ghost" on.click={@shows_hint = true}>
          <Icon name={icons.lightbulb}/>"Show a hint"
        </button>
      }
    }
  </div>
}

view Buttons(round: Round, is_last: Bool) {
  live is_accepted = round.verdict == :accepted

  fn go_on(click: PointerEvent) {
    // The button changes its job, so the second half of a double click would do the next one.
    if click.click_count > 1 { return }
    if @is_accepted { practice.move_on() } else { practice.ask() }
  }

  <div class="buttons">
    <button type="button" class="primary" on.click={go_on(event)}>
      if not @is_accepted { "How’s that?" } else if is_last { "Finish" } else { "Next request" }
    </button>
    <button
      type="button"
      class="small ghost"
      data-tip={tip_for_undo(round)}
      disabled={round.history.moves.is_empty()}
      on.click={practice.undo()}
    >
      "Undo"
    </button>
    <button
      type="button"
      class="small ghost"
      data-tip="Put everything back as it was when this was asked"
      disabled={round.rig == round.request.before}
      on.click={practice.reset()}
    >
      "Reset"
    </button>
    <button type="button" class="small ghost" disabled={@is_accepted} on.click={skip_request()}>
      "Skip"
    </button>
  </div>
}

fn tip_for_undo(round: Round) -> Text {
  latest = round.history.moves.last() else return "There’s no move to take back"
  "Take back “{describe_move(latest)}”"
}

action skip_request() {
  skip if running

  detail = "It will count as not met, and the desk will go back to how it was before it."
  if await dialog.confirm("Skip this request?", detail: detail, accept: "Skip it") {
    practice.move_on()
  }
}
