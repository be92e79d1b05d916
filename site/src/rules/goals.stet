// The things that a musician can ask for.
import ./band { Listener, Part, Source }
import ./packing { Job }
import ./path { input_meter, loudness }
import ./rig { Rig }
import ./signal { inaudible }

// A well set input peaks within this many decibels of 0.
pub const input_leeway = 6

// One sound is on top of another when it leads by this much, and the other can still be followed.
pub const lead_needed = 6
pub const quietest_backing = -24

// One sound is just under another when it trails by an amount between these.
pub const least_lag = 2
pub const greatest_lag = 8

pub type Goal =
  | good_input(source: Source)
  | level(source: Source, listener: Listener, low: Int, high: Int)
  // A level that a mishap changed, and that has to come back.
  | repair(source: Source, listener: Listener, low: Int, high: Int)
  | on_top(source: Source, under: Source, listener: Listener)
  | just_under(source: Source, top: Source, listener: Listener)
  // A floor under a part that another goal frees.
  | at_least(source: Source, listener: Listener, low: Int)
  | any_mix(listener: Listener)
  // This is stricter than the tolerance, which lets a silent part come up a little.
  | stays_silent(source: Source, listener: Listener)
  | packed(job: Job)

pub fn Goal.is_reached(self, rig: Rig) -> Bool {
  claim never panics

  match self {
    :good_input(source) =>
      input_meter(rig, source) is some(meter) and meter.level.abs() <= input_leeway
    :level(source, listener, low, high) | :repair(source, listener, low, high) =>
      low <= loudness(rig, Part(source, listener)) <= high
    :on_top(source, under, listener) => {
      backing = loudness(rig, Part(under, listener))
      quietest_backing <= backing <= loudness(rig, Part(source, listener)) - lead_needed
    }
    :just_under(source, top, listener) => {
      (low, high) = range_just_under(rig, top, listener)
      low <= loudness(rig, Part(source, listener)) <= high
    }
    :at_least(source, listener, low) => loudness(rig, Part(source, listener)) >= low
    :any_mix(_) => true
    :stays_silent(source, listener) => loudness(rig, Part(source, listener)) == inaudible
    :packed(job) => job.is_done(rig)
  }
}

// Silence isn't just under anything, so this is empty if `top` can hardly be heard.
pub fn range_just_under(rig: Rig, top: Source, listener: Listener) -> (Int, Int) {
  level = loudness(rig, Part(top, listener))
  (max(level - greatest_lag, inaudible + 1), level - least_lag)
}

// Whose mix the goal is about. Setting an input's gain is no reason to change anyone's.
pub fn Goal.listener(self) -> Listener? {
  match self {
    :good_input(_) | :packed(_) => none
    :level(_, listener, _, _) | :repair(_, listener, _, _) | :at_least(_, listener, _) => listener
    :on_top(_, _, listener) | :just_under(_, _, listener) | :any_mix(listener) => listener
    :stays_silent(_, listener) => listener
  }
}

// Whether the goal lets this part of this listener's mix change.
pub fn Goal.frees(self, part: Part) -> Bool {
  is_named = match self {
    :good_input(named) | :level(named, _, _, _) | :repair(named, _, _, _) => part.source == named
    :on_top(top, under, _) => part.source == top or part.source == under
    :just_under(named, _, _) => part.source == named
    :at_least(_, _, _) | :stays_silent(_, _) | :packed(_) => false
    :any_mix(_) => true
  }

  is_named and @listener() == part.listener
}

// Whether it asks for a new level there. A repair only asks for the old one back.
pub fn Goal.asks_to_change(self, part: Part) -> Bool {
  self is not :repair(_, _, _, _) and @frees(part)
}
