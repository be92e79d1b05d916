// The things that a musician can ask for.
import ./band { Listener, Source }
import ./path { input_meter, loudness }
import ./rig { Rig }

// A well set input peaks within this many decibels of 0.
pub const input_leeway = 6

// One sound is on top of another when it leads by this much, and the other can still be followed.
pub const lead_needed = 6
pub const quietest_backing = -24

pub type Goal =
  | good_input(source: Source)
  | level(source: Source, listener: Listener, low: Int, high: Int)
  // A level that a mishap changed, and that has to come back.
  | repair(source: Source, listener: Listener, low: Int, high: Int)
  | on_top(source: Source, under: Source, listener: Listener)
  | any_mix(listener: Listener)

pub fn Goal.is_reached(self, rig: Rig) -> Bool {
  claim never panics

  match self {
    :good_input(source) =>
      input_meter(rig, source) is some(meter) and meter.level.abs() <= input_leeway
    :level(source, listener, low, high) | :repair(source, listener, low, high) =>
      low <= loudness(rig, source, listener) <= high
    :on_top(source, under, listener) => {
      backing = loudness(rig, under, listener)
      quietest_backing <= backing <= loudness(rig, source, listener) - lead_needed
    }
    :any_mix(_) => true
  }
}

// Whose mix the goal is about. Setting an input's gain is no reason to change anyone's.
pub fn Goal.listener(self) -> Listener? {
  match self {
    :good_input(_) => none
    :level(_, listener, _, _) | :repair(_, listener, _, _) => listener
    :on_top(_, _, listener) | :any_mix(listener) => listener
  }
}

// Whether the goal lets this part of this listener's mix change.
pub fn Goal.frees(self, source: Source, listener: Listener) -> Bool {
  is_named = match self {
    :good_input(named) | :level(named, _, _, _) | :repair(named, _, _, _) => source == named
    :on_top(top, under, _) => source == top or source == under
    :any_mix(_) => true
  }

  is_named and @listener() == listener
}

// Whether it asks for a new level there. A repair only asks for the old one back.
pub fn Goal.asks_to_change(self, source: Source, listener: Listener) -> Bool {
  self is not :repair(_, _, _, _) and @frees(source, listener)
}
