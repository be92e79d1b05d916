// The level that each part was last agreed at, which holds from one request to the next.
import ./band { Part, all_parts }
import ./goals { Goal }
import ./path { loudness }
import ./rig { Rig }
import ./signal { ceiling, inaudible }

// It keeps whole rigs, so that a part that drifts can be traced to a stage.
pub type Agreement { first: Rig, later: Map<Part, Rig> = Map() }

pub fn Agreement.new(rig: Rig) -> Agreement {
  claim every part: Part { result.level(part) == loudness(rig, part) }

  Agreement { first: rig }
}

// The rig on which this part's level was agreed.
pub fn Agreement.rig_for(self, part: Part) -> read Rig { @later.get(part) else @first }

pub fn Agreement.level(self, part: Part) -> Int {
  claim never panics
  claim inaudible <= result <= ceiling

  loudness(@rig_for(part), part)
}

// What's agreed once these goals have been met on `rig`.
pub fn Agreement.renewed(self, goals: [Goal], rig: Rig) -> Agreement {
  claim every part: Part {
    result.level(part)
      == if goals.any(goal => goal.asks_to_change(part)) {
        loudness(rig, part)
      } else {
        @level(part)
      }
  }

  var later = @later
  parts = all_parts()
  for index, part in parts {
    invariant every other: Part {
      is_renewed = parts[..index].has(other) and goals.any(goal => goal.asks_to_change(other))
      identical(later.get(other), if is_renewed { some(rig) } else { @later.get(other) })
    }

    if goals.any(goal => goal.asks_to_change(part)) { later[part] = rig }
  }

  Agreement { first: @first, later }
}
