// Which earlier desk a part's level is measured against, when a change in it has to be explained.
import ./band { Part }
import ./path { loudness }
import ./request { tolerance }
import ./rig { Rig }
import ./round { Round }

pub type Baseline = as_asked | before_mishap | as_agreed

pub fn Baseline.rig(self, round: Round, part: Part) -> read Rig {
  match self {
    :as_asked => round.request.before
    :before_mishap => round.unharmed
    :as_agreed => round.request.agreed.rig_for(part)
  }
}

// It's the agreed desk only if the agreed level is the one limit that the part breaks on `rig`.
pub fn baseline_for(round: Round, rig: Rig, part: Part) -> Baseline {
  request = round.request
  usual: Baseline = if request.is_under_repair(part) { :before_mishap } else { :as_asked }
  if request.asks_to_change(part) { return usual }
  shift = loudness(rig, part) - loudness(usual.rig(round, part), part)
  if shift.abs() <= tolerance < request.drift(rig, part).abs() { :as_agreed } else { usual }
}

// A part's agreed level, if that's what it's measured against.
pub fn broken_agreement(round: Round, rig: Rig, part: Part) -> Int? {
  if baseline_for(round, rig, part) == :as_agreed { round.request.agreed.level(part) } else { none }
}
