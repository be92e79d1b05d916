// The level that each part was last agreed at, which holds from one request to the next.
import ./band { Listener, Part, Source, all_parts }
import ./goals { Goal }
import ./path { loudness }
import ./rig { Rig }
import ./signal { ceiling, inaudible }

// It keeps whole rigs, so that a part that drifts can be traced to a stage.
pub type Agreement { first: Rig, later: Map<Part, Rig> = Map() }

pub fn Agreement.new(rig: Rig) -> Agreement {
  claim every part: Part {
    result.level(part.source, part.listener) == loudness(rig, part.source, part.listener)
  }

  Agreement { first: rig }
}

// The rig on which this part's level was agreed.
pub fn Agreement.rig_for(self, source: Source, listener: Listener) -> read Rig {
  @later.get(Part { source, listener }) else @first
}

pub fn Agreement.level(self, source: Source, listener: Listener) -> Int {
  claim never panics
  claim inaudible <= result <= ceiling

  loudness(@rig_for(source, listener), source, listener)
}

// What's agreed once these goals have been met on `rig`.
pub fn Agreement.renewed(self, goals: [Goal], rig: Rig) -> Agreement {
  claim every part: Part {
    result.level(part.source, part.listener)
      == if goals.any(goal => goal.asks_to_change(part.source, part.listener)) {
        loudness(rig, part.source, part.listener)
      } else {
        @level(part.source, part.listener)
      }
  }

  var later = @later
  parts = all_parts()
  for index, part in parts {
    invariant every other: Part {
      is_renewed = parts[..index].has(other)
        and goals.any(goal => goal.asks_to_change(other.source, other.listener))
      identical(later.get(other), if is_renewed { some(rig) } else { @later.get(other) })
    }

    if goals.any(goal => goal.asks_to_change(part.source, part.listener)) { later[part] = rig }
  }

  Agreement { first: @first, later }
}
