// A request as it's written in a lesson, before it's known how the desk will be set by then.
import ./agreement { Agreement }
import ./band { Listener, Part, all_parts }
import ./cue_claims { asks_for, every_level_can_be_read, is_granted, is_in_place, mentions, rise }
import ./goals { Goal }
import ./mishap { Mishap }
import ./model_answer { model_answer }
import ./path { loudness }
import ./request { Request, near_both, tolerance }
import ./rig { Rig }
import ./setups { working_rig }
import ./signal { inaudible }
import ./symptom { Symptom }

// "More" and "less" mean enough to notice, and not so much as to start another complaint.
const least_step = 4
const greatest_step = 8

// A repair's range comes from the desk, so a lesson can't write one out.
pub type WrittenGoal = Goal where it is not :repair(_, _, _)

pub type Wish =
  | goal(WrittenGoal)
  | more(Part)
  | less(Part)
  // It ends no further under its agreed level than the tolerance.
  | kept_up(Part)
  // Whatever the mishaps changed in anyone's mix goes back to how it was.
  | as_it_was

pub data Cue {
  asker: Listener,
  words: Literal,
  wishes: List<Wish>,
  mishaps: List<Mishap> = [],
  symptoms: List<Symptom> = [],
  // The rig that the cue was written for, which stands in for one on which it isn't fair.
  fresh_rig: Rig = working_rig(),
  hint: Literal,
  // What there is to learn from it, which is shown once it's met.
  moral: Literal,
}

pub fn Cue.request(self, rig: Rig, agreed: Agreement) -> Request {
  claim identical(result.agreed, agreed)

  // The tolerance is lifted from the parts that the wishes mention, and from no others.
  claim every part: Part {
    result.frees(part) == any wish in @wishes { mentions(wish, rig, result.before, part) }
  }

  claim every part: Part {
    result.goals.any(goal => goal.asks_to_change(part))
      == any wish in @wishes { asks_for(wish, rig, result.before, part) }
  }

  claim every now: Rig {
    (every goal in result.goals { goal.is_reached(now) })
      == (every wish in @wishes { is_granted(wish, agreed, rig, result.before, now) })
  }

  var before = rig
  for mishap in @mishaps { before = mishap.strike(before) }
  Request { before, agreed, goals: @wishes.flat_map(wish => wish.goals(agreed, rig, before)) }
}

// A fair request has the faults that it complains of, spoils no part that it doesn't mention, isn't
// met already, and can be met.
pub fn Cue.is_fair(self, rig: Rig, agreed: Agreement) -> Bool {
  request = @request(rig, agreed)
  @symptoms.all(symptom => symptom.shows(rig, request.before))
    and spoiled_parts(rig, request.before).all(part => request.frees(part))
    and not request.is_met(request.before)
    and request.is_met(request.before.after(model_answer(request)))
}

pub fn Cue.is_fair_afresh(self) -> Bool { @is_fair(@fresh_rig, Agreement(@fresh_rig)) }

fn Wish.goals(self, agreed: Agreement, unharmed: Rig, rig: Rig) -> List<Goal> {
  claim every part: Part {
    (any goal in result { goal.frees(part) }) == mentions(self, unharmed, rig, part)
  }

  claim every goal in result { (goal is :repair(_, _, _)) == (self == :as_it_was) }

  claim every now: Rig {
    (every goal in result { goal.is_reached(now) }) == is_granted(self, agreed, unharmed, rig, now)
  } by {
    unfold is_granted(self, agreed, unharmed, rig, now)
  }

  proof every_level_can_be_read(agreed)
  match self {
    :goal(goal) => [goal]
    :more(part) => [moved(rig, part, least_step, greatest_step)]
    :less(part) => [moved(rig, part, -greatest_step, -least_step)]
    :kept_up(part) => [:at_least(part, agreed.level(part) - tolerance)]
    :as_it_was => {
      spoiled = spoiled_parts(unharmed, rig)
      prove every now: Rig {
        is_granted(self, agreed, unharmed, rig, now)
          == (every part in spoiled { is_in_place(agreed, unharmed, now, part) })
      } by {
        unfold is_granted(self, agreed, unharmed, rig, now)
      }

      repairs(agreed, unharmed, spoiled)
    }
  }
}

fn spoiled_parts(unharmed: Rig, harmed: Rig) -> List<Part> {
  claim every part: Part { result.has(part) == (rise(unharmed, harmed, part) != 0) }

  all_parts().filter(part => loudness(harmed, part) != loudness(unharmed, part))
}

fn repairs(agreed: Agreement, unharmed: Rig, parts: [Part]) -> List<Goal> {
  claim every part: Part {
    (any goal in result { goal.frees(part) }) == parts.has(part)
  }

  claim every now: Rig {
    (every goal in result { goal.is_reached(now) })
      == (every part in parts { is_in_place(agreed, unharmed, now, part) })
  }

  parts.map(part => repair(agreed, unharmed, part))
}

fn repair(agreed: Agreement, unharmed: Rig, part: Part) -> Goal {
  claim result is :repair(named, _, _) and named == part
  claim every now: Rig {
    result.is_reached(now) == is_in_place(agreed, unharmed, now, part)
  }

  (low, high) = near_both(loudness(unharmed, part), agreed.level(part))
  :repair(part, max(low, inaudible), high)
}

// A goal for a level that's from `low` to `high` decibels above where it is in `rig`.
fn moved(rig: Rig, part: Part, low: Int, high: Int) -> Goal {
  level = loudness(rig, part)
  :level(part, max(level + low, inaudible), max(level + high, inaudible))
}
