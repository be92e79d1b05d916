// What there is to say about one signal, and the stage of its path that each remark belongs to.
import ../decibels { signed }
import ../rules/band { Listener, Part }
import ../rules/faults { gain_before_feedback }
import ../rules/path { Gap, Stage, arrival, first_gap, loudness, probe, skips_faders }
import ../rules/request { Blame, Fault, Request, Trouble }
import ../rules/request_claims { is_beyond_blame }
import ../rules/rig { Rig }
import ../rules/round { Round }
import ../rules/signal { inaudible }

pub type Mark = fault(Fault) | lost

pub data Finding { mark: Mark, stage: Stage, text: Text }

pub fn Mark.word(self) -> Text {
  match self {
    :fault(fault) => fault.name
    :lost => "lost"
  }
}

pub fn Mark.label(self) -> Text {
  match self {
    :fault(fault) => fault.label
    :lost => "Stops"
  }
}

pub fn Finding.title(self) -> Text { "{@mark.label()} at {@stage.label}" }

pub fn stage_label(rig: Rig, listener: Listener, stage: Stage) -> Text {
  if stage == :fader and skips_faders(rig, listener) { "No fader" } else { stage.label }
}

spec fn misleads(finding: Finding, round: Round, rig: Rig, part: Part) -> Bool {
  finding.mark == :fault(:change) and is_beyond_blame(finding.stage, round.request, rig, part)
}

// The worst comes first.
pub fn findings(round: Round, rig: Rig, part: Part) -> List<Finding> {
  claim every finding in result { not misleads(finding, round, rig, part) }

  var found = List<Finding>()
  for fault in Fault.all {
    trouble = Trouble { fault, part }
    if not round.request.has_trouble(rig, trouble) { continue }
    found.push(explain(round, rig, trouble) else panic("a trouble came from nowhere"))
  }

  if explain_repair(round, rig, part) is some(finding) { found.push(finding) }

  if first_gap(rig, part) is some(gap) {
    found.push(Finding { mark: :lost, stage: gap.stage, text: explain_gap(gap) })
  }

  found
}

fn explain(round: Round, rig: Rig, trouble: Trouble) -> Finding? {
  claim if result is some(finding) { not misleads(finding, round, rig, trouble.part) }

  Trouble { fault, part } = trouble
  blame = try round.request.origin(rig, trouble)
  text = match fault {
    :feedback => {
      cut = 1 - try gain_before_feedback(rig, part)
      "Its microphone hears this speaker. Take at least {cut} dB out of the loop."
    }
    :distortion => {
      signal = try probe(rig, part, blame.stage)
      "That stage is overloaded by {signal.distortion} dB, and no later control can clean it."
    }
    :hiss => {
      signal = try probe(rig, part, blame.stage)
      "It’s only {signal.level - signal.hiss} dB above its hiss there, and later controls lift both."
    }
    :ringing => "Another {try gain_before_feedback(rig, part)} dB, and it will howl."
    :change if round.broken_agreement(rig, part) is some(agreed) =>
      describe_drift(loudness(rig, part), agreed)
    :change => "{describe_shift(round.request, rig, part)}, and nobody asked for that."
  }

  finding_for(fault, blame, text)
}

fn finding_for(fault: Fault, blame: Blame, text: Str) -> Finding {
  cause = if blame.is_for_post { " Post was switched off." } else { "" }
  Finding { mark: :fault(fault), stage: blame.stage, text: "{text}{cause}" }
}

fn describe_shift(request: Request, rig: Rig, part: Part) -> Text {
  if loudness(rig, part) == inaudible { return "It has left this mix" }
  if loudness(request.before, part) == inaudible { return "It has joined this mix" }
  "It’s {louder_or_quieter(request.shift(rig, part))}"
}

// A sound that doesn't arrive at all is explained by its gap.
pub fn explain_repair(round: Round, rig: Rig, part: Part) -> Finding? {
  claim if result is some(finding) { not misleads(finding, round, rig, part) }

  if not round.request.is_unmended(rig, part) { return none }
  heard = try arrival(rig, part)
  if round.broken_agreement(rig, part) is some(agreed) {
    agreed_rig = round.request.agreed.rig_for(part)
    blame = round.request.blame(agreed_rig, rig, part)
    return finding_for(:change, blame, describe_drift(heard.level, agreed))
  }

  was = loudness(round.unharmed, part)
  blame = round.request.blame(round.unharmed, rig, part)
  text = if was == inaudible {
    "It was silent before the mishap, and now arrives at {signed(heard.level)} dB."
  } else {
    shift = louder_or_quieter(heard.level - was)
    "It’s {shift} than before the mishap, from the {blame.stage.label} on."
  }

  finding_for(:change, blame, text)
}

fn describe_drift(level: Int, agreed: Int) -> Text {
  if agreed == inaudible {
    return "It arrives at {signed(level)} dB, where silence was agreed."
  }

  "It’s {louder_or_quieter(level - agreed)} than the {signed(agreed)} dB that was agreed."
}

fn louder_or_quieter(rise: Int) -> Text {
  if rise > 0 { "{rise} dB louder" } else { "{-rise} dB quieter" }
}

table explain_gap(gap: Gap) -> Literal {
  :unplugged         => "Its cable isn’t plugged in."
  :broken_line       => "The line from its socket to the desk is broken."
  :no_phantom        => "Its condenser microphone needs 48V."
  :muted             => "Its channel is muted."
  :fader_down        => "Its channel’s fader is all the way down."
  :not_in_main       => "Its channel’s Main button is off."
  :send_down         => "Its channel’s send to this Aux is off."
  :master_muted      => "This output is muted."
  :master_down       => "This output’s master is all the way down."
  :speaker_unplugged => "The speaker isn’t plugged into an output, so there’s no mix to follow."
  :speaker_off       => "The speaker is switched off."
}
