// Puts goals, hints and the musicians' replies into words.
import ../decibels { signed }
import ../rules/band { Listener, Part, Source }
import ../rules/baseline { broken_agreement }
import ../rules/desk { Aux }
import ../rules/goals { Goal, greatest_lag, input_leeway, lead_needed, least_lag, quietest_backing }
import ../rules/packing { Job }
import ../rules/path { input_meter, loudness }
import ../rules/request { Trouble, tolerance }
import ../rules/rig { Rig }
import ../rules/round { Round }
import ../rules/setups { usual_bus }
import ../rules/signal { inaudible }

pub fn name_of(listener: Listener) -> Text {
  if listener == :audience { "Joan, in the audience" } else { listener.label }
}

pub fn describe_goal(goal: Goal, round: Round) -> Text {
  match goal {
    :good_input(source) => "{source.label} meter: {span(-input_leeway, input_leeway)}"
    :repair(part, low, high) if broken_agreement(round, round.rig, part) is some(agreed) =>
      "{route(part)}: {span(low, high)} ({recall(agreed)})"
    :level(part, low, high) | :repair(part, low, high) => "{route(part)}: {span(low, high)}"
    :on_top(part, under) => "{route(part)}: {lead_needed} dB over {under.name}, with {under.name} at {signed(quietest_backing)} or more"
    :just_under(part, top) => "{route(part)}: {just_under(top)}"
    :at_least(part, low) => {
      agreed = round.request.agreed.level(part)
      "{route(part)}: {signed(low)} or more ({recall(agreed)})"
    }
    :any_mix(listener) => "{listener.label}: any mix"
    :stays_silent(_) => "Nobody hears anything yet"
    :packed(job) => job.label
  }
}

fn route(part: Part) -> Text { "{part.source.label} → {part.listener.label}" }

pub fn describe_tolerance(round: Round) -> Text {
  drifted = round.request.troubles(round.rig).filter(it => it.fault == :change).filter_map(it => {
    agreed = try broken_agreement(round, round.rig, it.part)
    "{route(it.part)}: {recall(agreed)}"
  })

  rule = "Nothing else moves over {tolerance} dB"
  if drifted.is_empty() { rule } else { "{rule} ({drifted.join("; ")})" }
}

pub fn recall(agreed: Int) -> Text {
  "{if agreed == inaudible { "silence" } else { signed(agreed) }} was agreed"
}

fn just_under(top: Source) -> Text { "{least_lag} to {greatest_lag} dB under the {top.name}" }

fn span(low: Int, high: Int) -> Text {
  if low <= inaudible { "silent" } else { "{signed(low)} to {signed(high)}" }
}

// The hints expect the usual outputs and pre-fader wedges, but an earlier answer may have left any.
pub fn hint_for(round: Round) -> Text {
  var oddities = List<Text>()
  for listener in Listener.all {
    if round.unharmed.bus_of(listener) is some(bus) and bus != usual_bus(listener) {
      oddities.push("{listener.speaker} on {bus.label}")
    }
  }

  for aux in Aux.all {
    if round.unharmed.is_post_fader(aux) { oddities.push("{aux.bus.label} on Post") }
  }

  if oddities.is_empty() { return round.cue.hint }
  "You left {oddities.join(" and ")}, so allow for that. With the usual setup: {round.cue.hint}"
}

pub data Complaint { from: Listener, words: Text }

// Why a request isn't met, from whoever has the worst of it.
pub fn complaint(round: Round) -> Complaint? {
  unreached = round.request.goals.first_where(it => not it.is_reached(round.rig))
  if round.request.troubles(round.rig).first() is some(trouble) {
    var words = about_trouble(trouble, round)

    // When packing away, every refusal names something that's left.
    if unreached is some(:packed(job)) { words.add(" {about_job(job, round.rig)}") }
    return Complaint { from: trouble.part.listener, words }
  }

  goal = try unreached
  Complaint { from: goal.listener() else round.cue.asker, words: about_goal(goal, round) }
}

fn about_trouble(trouble: Trouble, round: Round) -> Text {
  name = trouble.part.source.name
  shift = round.request.shift(round.rig, trouble.part)
  match trouble.fault {
    :feedback => "Ow! There’s feedback from the {name}!"
    :distortion => "I can hear distortion on the {name}."
    :hiss => "I can hear hiss on the {name}."
    :ringing => "It’s ringing! Any more {name}, and it’ll howl."
    :change if about_drift(round, trouble.part) is some(words) => words
    :change if shift > 0 => "I didn’t ask for more {name}!"
    :change => "I didn’t ask for less {name}!"
  }
}

fn about_drift(round: Round, part: Part) -> Text? {
  agreed = try broken_agreement(round, round.rig, part)
  way = if loudness(round.rig, part) > agreed { "up" } else { "down" }
  "You’ve let the {part.source.name} creep {way}, and {recall(agreed)}."
}

fn about_goal(goal: Goal, round: Round) -> Text {
  rig = round.rig
  match goal {
    :good_input(source) => match input_meter(rig, source) {
      none => "There’s no sign of the {source.name} on your meters."
      some(meter) if meter.level < 0 => "You need more gain on the {source.name}."
      some(_) => "You need less gain on the {source.name}."
    }
    :repair(part, _, _) if about_drift(round, part) is some(words) => words
    :level(part, low, _) | :repair(part, low, _) => match loudness(rig, part) {
      level if level == inaudible => "I can’t hear the {part.source.name} at all."
      level if level < low => "I need more {part.source.name} than that."
      else => "That’s too much {part.source.name}."
    }
    :on_top(part, under) if loudness(rig, Part(under, part.listener)) < quietest_backing =>
      "I do still need some {under.name}."
    :on_top(part, under) => "My {part.source.name} is still lost in the {under.name}."
    :just_under(part, top) => match loudness(rig, part) {
      level if level == inaudible => "I can’t hear the {part.source.name} at all."
      level if level < loudness(rig, Part(top, part.listener)) - greatest_lag =>
        "I need more {part.source.name} than that. I’d like it {just_under(top)}."
      else => "That’s too much {part.source.name}. I’d like it {just_under(top)}."
    }
    :at_least(part, _) =>
      "I want my {part.source.name} back, since {recall(round.request.agreed.level(part))}."
    :stays_silent(part) => "Not yet! I can hear the {part.source.name}."
    :packed(job) => about_job(job, rig)
    :any_mix(_) => panic("any mix reaches this goal")
  }
}

fn about_job(job: Job, rig: Rig) -> Text {
  match job.changes().first_where(change => rig.changed(change) != rig) {
    some(:power(listener, _)) => "You’ve left {listener.speaker} switched on."
    some(:plug_source(source, _)) => "You’ve left the {source.name} plugged in."
    some(:plug_speaker(listener, _)) => "You’ve left {listener.speaker} plugged in."
    some(:phantom(channel, _)) => "You’ve left channel {channel + 1}’s 48V on."
    else => panic("a job that isn't done has a switch or a plug left")
  }
}
