// When a request is met, and what stands in its way.
import ./agreement { Agreement }
import ./band { Listener, Part, Source }
import ./faults { distorts, feeds_back, hisses, rings }
import ./goals { Goal, range_just_under }
import ./path { loudness }
import ./rig { Rig }
import ./signal { inaudible }

// Nobody notices a part of their mix moving by this many decibels.
pub const tolerance = 2

// `before` is the rig as it was when the request was made.
pub data Request { before: Rig, agreed: Agreement, goals: List<Goal> }

// The worst comes first.
pub table Fault | label: Str {
  feedback      | "Feedback"
  distortion    | "Distortion"
  hiss          | "Hiss"
  ringing       | "Ringing"
  change        | "Unwanted change"
}

pub data Trouble { fault: Fault, part: Part }

pub fn Request.is_met(self, rig: Rig) -> Bool {
  claim never panics
  spec is_clean = every trouble: Trouble { not @has_trouble(rig, trouble) }
  claim result == (is_clean and every goal in @goals { goal.is_reached(rig) })

  @goals.all(goal => goal.is_reached(rig)) and @troubles(rig).is_empty()
}

pub fn Request.troubles(self, rig: Rig) -> List<Trouble> {
  claim every trouble: Trouble { result.has(trouble) == @has_trouble(rig, trouble) }

  possible = possible_troubles()
  found = possible.filter(trouble => @has_trouble(rig, trouble))
  prove every trouble in possible { found.has(trouble) == @has_trouble(rig, trouble) }

  found
}

pub fn possible_troubles() -> List<Trouble> {
  claim every trouble: Trouble { result.has(trouble) }

  Fault.all.flat_map(fault => {
    Source.all.flat_map(source => {
      Listener.all.map(listener => Trouble { fault, part: Part(source, listener) })
    })
  })
}

pub fn Request.has_trouble(self, rig: Rig, trouble: Trouble) -> Bool {
  claim never panics

  Trouble { fault, part } = trouble
  match fault {
    :feedback => feeds_back(rig, part)
    :distortion => distorts(rig, part)
    :hiss => hisses(rig, part)
    :ringing => rings(rig, part)
    :change =>
      not @frees(part) and max(@shift(rig, part).abs(), @drift(rig, part).abs()) > tolerance
  }
}

pub fn Request.asks_to_change(self, part: Part) -> Bool {
  @goals.any(goal => goal.asks_to_change(part))
}

pub fn Request.frees(self, part: Part) -> Bool { @goals.any(goal => goal.frees(part)) }

pub fn Request.is_under_repair(self, part: Part) -> Bool {
  @goals.any(goal => goal is :repair(_, _, _) and goal.frees(part))
}

// Whether this part is under repair, and isn't yet back where it's wanted.
pub fn Request.is_unmended(self, rig: Rig, part: Part) -> Bool {
  @goals.any(goal => goal is :repair(_, _, _) and goal.frees(part) and not goal.is_reached(rig))
}

// The lowest and highest loudness that will do on `rig`, where the request sets both.
pub fn Request.wanted_range(self, rig: Rig, part: Part) -> (Int, Int)? {
  match @goals.first_where(goal => goal.frees(part)) {
    none if @goals.has(:stays_silent(part)) => (inaudible, inaudible)
    none => near_both(loudness(@before, part), @agreed.level(part))
    some(:level(_, low, high) | :repair(_, low, high)) => (low, high)
    some(:just_under(_, top)) => {
      (low, high) = range_just_under(rig, Part(top, part.listener))
      if low <= high { (low, high) } else { none }
    }
    some(_) => none
  }
}

// The lowest and highest levels that are within the tolerance of both of these.
pub fn near_both(was: Int, agreed: Int) -> (Int, Int) {
  (max(was, agreed) - tolerance, min(was, agreed) + tolerance)
}

// How much louder a source has become for a listener since the request was made.
pub fn Request.shift(self, rig: Rig, part: Part) -> Int {
  loudness(rig, part) - loudness(@before, part)
}

// How much louder it is than its agreed level.
pub fn Request.drift(self, rig: Rig, part: Part) -> Int {
  loudness(rig, part) - @agreed.level(part)
}
