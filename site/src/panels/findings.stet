// What there is to say about one signal, and the stage of its path that each remark belongs to.
import ../decibels { signed }
import ../rules/band { Listener, Part }
import ../rules/baseline { baseline_for }
import ../rules/blame { blame_for, is_marked }
import ../rules/faults { gain_before_feedback }
import ../rules/path { Gap, Stage, arrival, first_gap, loudness, probe, skips_faders }
import ../rules/request { Fault, Trouble }
import ../rules/request_claims { is_beyond_blame }
import ../rules/rig { Rig }
import ../rules/round { Round }
import ../rules/signal { inaudible }

pub type Mark = fault(Fault) | lost

pub data Finding { mark: Mark, stage: Stage, text: Text }

pub fn Mark.word(self) -> Text {
  match self {
    :fault(fault) => fault.name
    :lost => "lost"
  }
}

pub fn Mark.label(self) -> Text {
  match self {
    :fault(fault) => fault.label
    :lost => "Stops"
  }
}

pub fn Finding.title(self) -> Text { "{@mark.label()} at {@stage.label}" }

pub fn stage_label(rig: Rig, listener: Listener, stage: Stage) -> Text {
  if stage == :fader and skips_faders(rig, listener) { "No fader" } else { stage.label }
}

spec fn misleads(finding: Finding, round: Round, rig: Rig, part: Part) -> Bool {
  finding.mark == :fault(:change) and is_beyond_blame(finding.stage, round.request, rig, part)
}

// The worst comes first.
pub fn findings(round: Round, rig: Rig, part: Part) -> List<Finding> {
  claim every finding in result { not misleads(finding, round, rig, part) }

  var found = List<Finding>()
  for fault in Fault.all {
    trouble = Trouble { fault, part }
    if not is_marked(round.request, rig, trouble) { continue }
    found.push(explain(round, rig, trouble) else panic("a trouble came from nowhere"))
  }

  if first_gap(rig, part) is some(gap) {
    found.push(Finding { mark: :lost, stage: gap.stage, text: explain_gap(gap) })
  }

  found
}

fn explain(round: Round, rig: Rig, trouble: Trouble) -> Finding? {
  claim if result is some(finding) { not misleads(finding, round, rig, trouble.part) }

  Trouble { fault, part } = trouble
  blame = try blame_for(round, rig, trouble)
  text = match fault {
    :feedback => {
      cut = 1 - try gain_before_feedback(rig, part)
      "Its microphone hears this speaker. Take at least {cut} dB out of the loop."
    }
    :distortion => {
      signal = try probe(rig, part, blame.stage)
      "That stage is overloaded by {signal.distortion} dB, and no later control can clean it."
    }
    :hiss => {
      signal = try probe(rig, part, blame.stage)
      "It’s only {signal.level - signal.hiss} dB above its hiss there, and later controls lift both."
    }
    :ringing => "Another {try gain_before_feedback(rig, part)} dB, and it will howl."
    :change => try describe_change(round, rig, part, blame.stage)
  }

  cause = if blame.is_for_post { " Post was switched off." } else { "" }
  Finding { mark: :fault(fault), stage: blame.stage, text: "{text}{cause}" }
}

fn describe_change(round: Round, rig: Rig, part: Part, stage: Stage) -> Text? {
  baseline = baseline_for(round, rig, part)
  was = loudness(baseline.rig(round, part), part)

  // A sound under repair is told its very level, even if that's too quiet to hear.
  is_repair = round.request.is_under_repair(part)
  now = if is_repair { try arrival(rig, part)?.level } else { loudness(rig, part) }
  shift = louder_or_quieter(now - was)
  match baseline {
    :as_asked if now == inaudible => "It has left this mix, and nobody asked for that."
    :as_asked if was == inaudible => "It has joined this mix, and nobody asked for that."
    :as_asked => "It’s {shift}, and nobody asked for that."
    :before_mishap if was == inaudible =>
      "It was silent before the mishap, and now arrives at {signed(now)} dB."
    :before_mishap => "It’s {shift} than before the mishap, from the {stage.label} on."
    :as_agreed if was == inaudible => "It arrives at {signed(now)} dB, where silence was agreed."
    :as_agreed => "It’s {shift} than the {signed(was)} dB that was agreed."
  }
}

fn louder_or_quieter(rise: Int) -> Text {
  if rise > 0 { "{rise} dB louder" } else { "{-rise} dB quieter" }
}

table explain_gap(gap: Gap) -> Literal {
  :unplugged         => "Its cable isn’t plugged in."
  :broken_line       => "The line from its socket to the desk is broken."
  :no_phantom        => "Its condenser microphone needs 48V."
  :muted             => "Its channel is muted."
  :fader_down        => "Its channel’s fader is all the way down."
  :not_in_main       => "Its channel’s Main button is off."
  :send_down         => "Its channel’s send to this Aux is off."
  :master_muted      => "This output is muted."
  :master_down       => "This output’s master is all the way down."
  :speaker_unplugged => "The speaker isn’t plugged into an output, so there’s no mix to follow."
  :speaker_off       => "The speaker is switched off."
}
