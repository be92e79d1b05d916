// The things that a musician can ask for.
import ./band { Listener, Part, Source }
import ./packing { Job }
import ./path { input_meter, loudness }
import ./rig { Rig }
import ./signal { inaudible }

// A well set input peaks within this many decibels of 0.
pub const input_leeway = 6

// One sound is on top of another when it leads by this much, and the other can still be followed.
pub const lead_needed = 6
pub const quietest_backing = -24

// One sound is just under another when it trails by an amount between these.
pub const least_lag = 2
pub const greatest_lag = 8

pub type Goal =
  | good_input(source: Source)
  | level(part: Part, low: Int, high: Int)
  // A level that a mishap changed, and that has to come back.
  | repair(part: Part, low: Int, high: Int)
  | on_top(part: Part, under: Source)
  | just_under(part: Part, top: Source)
  // A floor under a part that another goal frees.
  | at_least(part: Part, low: Int)
  | any_mix(listener: Listener)
  // This is stricter than the tolerance, which lets a silent part come up a little.
  | stays_silent(part: Part)
  | packed(job: Job)

pub fn Goal.is_reached(self, rig: Rig) -> Bool {
  claim never panics

  match self {
    :good_input(source) =>
      input_meter(rig, source) is some(meter) and meter.level.abs() <= input_leeway
    :level(part, low, high) | :repair(part, low, high) => low <= loudness(rig, part) <= high
    :on_top(part, under) => {
      backing = loudness(rig, Part(under, part.listener))
      quietest_backing <= backing <= loudness(rig, part) - lead_needed
    }
    :just_under(part, top) => {
      (low, high) = range_just_under(rig, Part(top, part.listener))
      low <= loudness(rig, part) <= high
    }
    :at_least(part, low) => loudness(rig, part) >= low
    :any_mix(_) => true
    :stays_silent(part) => loudness(rig, part) == inaudible
    :packed(job) => job.is_done(rig)
  }
}

// Silence isn't just under anything, so this is empty if `top` can hardly be heard.
pub fn range_just_under(rig: Rig, top: Part) -> (Int, Int) {
  level = loudness(rig, top)
  (max(level - greatest_lag, inaudible + 1), level - least_lag)
}

// Whose mix the goal is about. Setting an input's gain is no reason to change anyone's.
pub fn Goal.listener(self) -> Listener? {
  match self {
    :good_input(_) | :packed(_) => none
    :level(part, _, _) | :repair(part, _, _) | :at_least(part, _) => part.listener
    :on_top(part, _) | :just_under(part, _) | :stays_silent(part) => part.listener
    :any_mix(listener) => listener
  }
}

// Whether the goal lets this part change.
pub fn Goal.frees(self, part: Part) -> Bool {
  match self {
    :level(named, _, _) | :repair(named, _, _) | :just_under(named, _) => part == named
    :on_top(top, under) => part == top or part == Part(under, top.listener)
    :any_mix(listener) => part.listener == listener
    :good_input(_) | :at_least(_, _) | :stays_silent(_) | :packed(_) => false
  }
}

// Whether it asks for a new level there. A repair only asks for the old one back.
pub fn Goal.asks_to_change(self, part: Part) -> Bool {
  self is not :repair(_, _, _) and @frees(part)
}
