// A request as it's written in a lesson, before it's known how the desk will be set by then.
import ./band { Listener, Source }
import ./goals { Goal }
import ./mishap { Mishap }
import ./path { loudness }
import ./request { Request, tolerance }
import ./rig { Rig }
import ./signal { inaudible }

// "More" and "less" mean enough to notice, and not so much as to start another complaint.
const least_step = 4
const greatest_step = 8

pub type Wish =
  | goal(Goal)
  | more(Source, Listener)
  | less(Source, Listener)
  // Whatever the mishaps changed in anyone's mix goes back to how it was.
  | as_it_was

pub data Cue {
  asker: Listener,
  words: Literal,
  wishes: List<Wish>,
  mishaps: List<Mishap> = [],
  hint: Literal,
  // What there is to learn from it, which is shown once it's met.
  moral: Literal,
}

pub fn Cue.request(self, rig: Rig) -> Request {
  var before = rig
  for mishap in @mishaps { before = mishap.strike(before) }
  Request { before, goals: @wishes.flat_map(wish => wish.goals(rig, before)) }
}

fn Wish.goals(self, unharmed: Rig, rig: Rig) -> List<Goal> {
  match self {
    :goal(goal) => [goal]
    :more(source, listener) => [moved(rig, source, listener, least_step, greatest_step)]
    :less(source, listener) => [moved(rig, source, listener, -greatest_step, -least_step)]
    :as_it_was => repairs(unharmed, rig)
  }
}

fn repairs(unharmed: Rig, harmed: Rig) -> List<Goal> {
  var goals = List<Goal>()
  for listener in Listener.all {
    for source in Source.all {
      if loudness(harmed, source, listener) == loudness(unharmed, source, listener) { continue }
      goals.push(moved(unharmed, source, listener, -tolerance, tolerance))
    }
  }

  goals
}

// A goal for a level that's from `low` to `high` decibels above where it is in `rig`.
fn moved(rig: Rig, source: Source, listener: Listener, low: Int, high: Int) -> Goal {
  level = loudness(rig, source, listener)
  :level(source, listener, max(level + low, inaudible), max(level + high, inaudible))
}
