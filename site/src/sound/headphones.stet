// Lets the volunteer hear the mix of whichever listener they're following.
import browser
import icons { Icon }
import ../following
import ../practice
import ../rules/band { Listener }
import ../rules/rig { Rig }
import ./balance { balance_for, thump_for }
import ./player { Player }

var is_on = false

// A browser allows sound only after a click, so this is made at the first one.
var player: Player? = none

// The band takes a break during a debrief, and a rig with nothing plugged in is silent.
live rig = if @is_on and practice.round_at_desk is some(round) { round.rig } else { Rig {} }
live balance = balance_for(@rig, following.part.listener)

task keep_balance {
  restart on @balance

  if @player is some(player) { player.play(@balance) }
}

pub fn play_bang(banged: [Listener]) {
  volume = thump_for(banged, following.part.listener) else return
  if @is_on and @player is some(player) { player.thump(volume) }
}

fn toggle() {
  if @player is none and window.supports("AudioContext") { @player = Player() }
  @is_on = not @is_on
}

pub view ListenButton() {
  <button
    type="button"
    class="small ghost"
    aria-pressed={@is_on}
    data-tip="Hear the mix of the listener that you’re following"
    on.click={toggle()}
  >
    <Icon name={icons.headphones}/>
    if not @is_on {
      "Listen"
    } else if @player is none {
      "No sound in this browser"
    } else {
      "Listening as {following.part.listener.label}"
    }
  </button>
}
