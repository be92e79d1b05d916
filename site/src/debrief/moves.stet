// Puts a move into words, and picks the moment of a round that's most worth a look.
import ../decibels { setting }
import ../rules/band { Listener }
import ../rules/desk { Channel }
import ../rules/move { Move }
import ../rules/request { Trouble }
import ../rules/rig { Change, Rig }
import ../rules/round { Round }

pub fn describe_move(move: Move) -> Text {
  match move.act {
    :change(change) => describe_change(change, move.before)
    :reset => "Reset to how it was"
  }
}

fn describe_change(change: Change, before: Rig) -> Text {
  match change {
    :plug_source(source, some(channel)) => "{source.label} plugged into {channel + 1}"
    :plug_source(source, none) => "{source.label} unplugged"
    :phantom(channel, is_on) => "{strip_name(before, channel)} 48V {on_or_off(is_on)}"
    :gain(channel, to) =>
      "{strip_name(before, channel)} gain {travel(before.strips[channel].gain, to)}"
    :mute(channel, is_on) => "{strip_name(before, channel)} mute {on_or_off(is_on)}"
    :fader(channel, to) =>
      "{strip_name(before, channel)} fader {travel(before.strips[channel].fader, to)}"
    :send(channel, aux, to) => {
      from = before.strips[channel].send(aux)
      "{strip_name(before, channel)} {aux.bus.label} send {travel(from, to)}"
    }
    :main_switch(channel, is_on) => "{strip_name(before, channel)} Main button {on_or_off(is_on)}"
    :post_fader(aux, is_on) => "{aux.bus.label} Post {on_or_off(is_on)}"
    :master_fader(bus, to) => "{bus.label} master {travel(before.master(bus).fader, to)}"
    :master_mute(bus, is_on) => "{bus.label} mute {on_or_off(is_on)}"
    :plug_speaker(listener, some(bus)) => "Plugged {listener.speaker} into {bus.label}"
    :plug_speaker(listener, none) => "Unplugged {listener.speaker}"
    :power(listener, is_on) => "Switched {listener.speaker} {on_or_off(is_on)}"
  }
}

fn strip_name(rig: Rig, channel: Channel) -> Text {
  if rig.source_in(channel) is some(source) { source.label } else { "Channel {channel + 1}" }
}

fn on_or_off(is_on: Bool) -> Literal {
  if is_on { "on" } else { "off" }
}

fn travel(from: Int, to: Int) -> Text { "{setting(from)} → {setting(to)}" }

// A round as it stood after some number of moves, and whose signals to draw.
pub data Snapshot { move_count: Size, listener: Listener }

// The troubles that came in with a move. With no moves made, they're those that were there already.
pub fn new_troubles(round: Round, move_count: Size) -> List<Trouble> {
  if move_count == 0 { return round.request.troubles(round.request.before) }
  round.history.moves[move_count - 1].brought_in
}

// Who got the worst of a move, if anyone suffered by it.
pub fn worst_off(round: Round, move_count: Size) -> Listener? {
  if move_count > 0 and round.history.moves[move_count - 1].banged.first() is some(listener) {
    return listener
  }

  new_troubles(round, move_count).first()?.part.listener
}

// The first moment at which something was wrong, or else the end, with whoever is still waiting.
pub fn best_snapshot(round: Round) -> Snapshot {
  for move_count in 0..=round.history.moves.size {
    if worst_off(round, move_count) is some(listener) { return Snapshot { move_count, listener } }
  }

  goals = round.request.goals
  served = (goals.filter(goal => not goal.is_reached(round.rig)) + goals).filter_map(
    goal => goal.listener()
  )
  Snapshot { move_count: round.history.moves.size, listener: served.first() else round.cue.asker }
}
