// Puts a bang into words. `before` is the rig as it was before the change that banged.
import ../rules/band { Listener }
import ../rules/bangs { banging_channels, bangs }
import ../rules/rig { Change, Rig }

// Who got it, and why.
pub fn describe_bang(before: Rig, change: Change) -> Text {
  names = bangs(before, change).map(name_in_a_sentence)
  "Bang for {in_a_row(names)}! {cause(before, change)}"
}

// Its speakers, and what would have prevented it.
pub fn review_bang(before: Rig, change: Change) -> Text {
  speakers = bangs(before, change).map(listener => "{listener.speaker}")
  precaution = if change is :plug_speaker(_, _) {
    "Switching off {if speakers.size == 1 { speakers[0] } else { "both" }}"
  } else {
    "Muting {channels(before, change)}"
  }

  "Bang in {in_a_row(speakers)}. {precaution} first would have prevented it."
}

fn cause(before: Rig, change: Change) -> Text {
  match change {
    :phantom(_, is_on) =>
      "You switched 48V {if is_on { "on" } else { "off" }} with {channels(before, change)} open."
    :plug_source(source, socket) => {
      verb = plug_verb(before.channel_of(source) is not none, socket is not none)
      "You {verb} the {source.name} with {channels(before, change)} open."
    }
    :plug_speaker(moved, socket) => {
      verb = plug_verb(before.bus_of(moved) is not none, socket is not none)
      banged = bangs(before, change).sorted_by(it => it != moved)
      deeds = banged.map(it => "{if it == moved { verb } else { "pushed out" }} {it.speaker}")
      "You {in_a_row(deeds)} with the power on."
    }
    else => panic("only a plug or 48V bangs")
  }
}

table plug_verb(was_in: Bool, is_in: Bool) -> Literal {
  false | _     => "plugged in"
  true  | false => "unplugged"
  true  | true  => "replugged"
}

fn channels(before: Rig, change: Change) -> Text {
  numbers = banging_channels(before, change).sorted().map(channel => "{channel + 1}")
  "{if numbers.size == 1 { "channel" } else { "channels" }} {in_a_row(numbers)}"
}

fn name_in_a_sentence(listener: Listener) -> Text {
  if listener == :audience { "the audience" } else { listener.label }
}

fn in_a_row(items: [Text]) -> Text {
  if items.size <= 2 { return items.join(" and ") }
  "{items[..items.size - 1].join(", ")} and {items[items.size - 1]}"
}
