// What it takes to meet a request, stated from the musician's wishes and not from the goals that
// they're turned into. `unharmed` is the rig before a cue's mishaps, and `asked` is the rig after.
import ./agreement { Agreement }
import ./band { Part }
import ./cue { Cue, Wish }
import ./faults { distorts, feeds_back, hisses, rings }
import ./packing { is_packed }
import ./path { input_meter, loudness }
import ./request { Trouble }
import ./rig { Rig }

// How much louder a part is on the second rig than on the first.
pub spec fn rise(from: Rig, to: Rig, part: Part) -> Int {
  loudness(to, part) - loudness(from, part)
}

// How much louder a part is than its agreed level.
pub spec fn drift(agreed: Agreement, now: Rig, part: Part) -> Int {
  loudness(now, part) - agreed.level(part)
}

// A claim says nothing of a call that doesn't return, so this is needed to chain two of them.
pub proof fn every_level_can_be_read(agreed: Agreement) {
  claim every part: Part { agreed.level(part) returns _ } by {
    a_level_can_be_read(agreed.rig_for(part), part)
  }

  claim every rig: Rig {
    every part: Part { loudness(rig, part) returns _ }
  } by {
    a_level_can_be_read(rig, part)
  }
}

proof fn a_level_can_be_read(rig: Rig, part: Part) { claim loudness(rig, part) returns _ }

// Whether a part is within 2 dB both of where it was and of its agreed level.
pub spec fn is_in_place(agreed: Agreement, was: Rig, now: Rig, part: Part) -> Bool {
  -2 <= rise(was, now, part) <= 2 and -2 <= drift(agreed, now, part) <= 2
}

pub spec fn mentions(wish: Wish, unharmed: Rig, asked: Rig, part: Part) -> Bool {
  match wish {
    :more(named) | :less(named) | :goal(:level(named, _, _)) => part == named
    :goal(:repair(named, _, _)) | :goal(:just_under(named, _)) => part == named
    :goal(:on_top(top, under)) =>
      (part.source == top.source or part.source == under) and part.listener == top.listener
    :goal(:any_mix(listener)) => part.listener == listener
    :goal(:good_input(_)) | :goal(:at_least(_, _)) | :kept_up(_) => false
    :goal(:stays_silent(_)) | :goal(:packed(_)) => false
    :as_it_was => rise(unharmed, asked, part) != 0
  }
}

// Whether a wish asks for a new level for a part.
pub spec fn asks_for(wish: Wish, unharmed: Rig, asked: Rig, part: Part) -> Bool {
  wish != :as_it_was and mentions(wish, unharmed, asked, part)
}

pub spec fn is_granted(wish: Wish, agreed: Agreement, unharmed: Rig, asked: Rig, now: Rig) -> Bool {
  opaque
  match wish {
    :more(part) => 4 <= rise(asked, now, part) <= 8
    :less(part) => {
      drop = -rise(asked, now, part)
      drop <= 8 and (drop >= 4 or loudness(now, part) == -40)
    }
    :goal(:level(part, low, high)) | :goal(:repair(part, low, high)) =>
      low <= loudness(now, part) <= high
    :goal(:on_top(part, under)) =>
      -24 <= loudness(now, Part(under, part.listener)) <= loudness(now, part) - 6
    :goal(:just_under(part, top)) => {
      level = loudness(now, part)
      2 <= loudness(now, Part(top, part.listener)) - level <= 8 and level > -40
    }
    :kept_up(part) => drift(agreed, now, part) >= -2
    :goal(:at_least(part, low)) => loudness(now, part) >= low
    :goal(:any_mix(_)) => true
    :goal(:stays_silent(part)) => loudness(now, part) == -40
    :goal(:packed(job)) => is_packed(job, now)
    :goal(:good_input(source)) => input_meter(now, source) is some(meter) and -6 <= meter.level <= 6
    :as_it_was => every part: Part {
      rise(unharmed, asked, part) == 0 or is_in_place(agreed, unharmed, now, part)
    }
  }
}

spec fn is_mentioned(cue: Cue, agreed: Agreement, unharmed: Rig, part: Part) -> Bool {
  any wish in cue.wishes {
    mentions(wish, unharmed, cue.request(unharmed, agreed).before, part)
  }
}

pub proof fn a_met_request_grants_every_wish(cue: Cue, agreed: Agreement, unharmed: Rig, now: Rig) {
  spec request = cue.request(unharmed, agreed)

  require request.is_met(now)

  claim every wish in cue.wishes { is_granted(wish, agreed, unharmed, request.before, now) }
}

// This covers the other listeners, and the rest of the asker's own mix.
pub proof fn the_unmentioned_stays_put(
  cue: Cue,
  agreed: Agreement,
  unharmed: Rig,
  now: Rig,
  part: Part,
) {
  spec request = cue.request(unharmed, agreed)

  require request.is_met(now) and not is_mentioned(cue, agreed, unharmed, part)

  claim -2 <= rise(request.before, now, part) <= 2
  claim -2 <= drift(agreed, now, part) <= 2

  spec change = Trouble { fault: :change, part }
  prove not request.has_trouble(now, change)
}

pub proof fn a_spoiled_part_is_put_back(
  cue: Cue,
  agreed: Agreement,
  unharmed: Rig,
  now: Rig,
  part: Part,
) {
  spec request = cue.request(unharmed, agreed)

  require cue.wishes.has(:as_it_was) and request.is_met(now)
  require rise(unharmed, request.before, part) != 0

  claim is_in_place(agreed, unharmed, now, part)

  prove is_granted(:as_it_was, agreed, unharmed, request.before, now)
}

// However many mixes the mishaps spoiled, nobody can tell afterward that they happened.
pub proof fn a_repair_restores_every_mix(
  cue: Cue,
  agreed: Agreement,
  unharmed: Rig,
  now: Rig,
  part: Part,
) {
  require cue.wishes.has(:as_it_was)
  require every wish in cue.wishes { wish is :as_it_was | :goal(:good_input(_)) }
  require cue.request(unharmed, agreed).is_met(now)
  claim -2 <= rise(unharmed, now, part) <= 2
  claim -2 <= drift(agreed, now, part) <= 2

  // A spoiled part is held by its goal, and any other by the tolerance.
  every_level_can_be_read(agreed)
  if rise(unharmed, cue.request(unharmed, agreed).before, part) != 0 {
    a_spoiled_part_is_put_back(cue, agreed, unharmed, now, part)
  } else {
    the_unmentioned_stays_put(cue, agreed, unharmed, now, part)
  }
}

// The claims above would also hold if every answer were refused.
pub proof fn a_harmless_answer_is_accepted(cue: Cue, agreed: Agreement, unharmed: Rig, now: Rig) {
  spec request = cue.request(unharmed, agreed)

  require every wish in cue.wishes { is_granted(wish, agreed, unharmed, request.before, now) }
  require every part: Part {
    (is_mentioned(cue, agreed, unharmed, part) or is_in_place(agreed, request.before, now, part))
      and not feeds_back(now, part)
      and not rings(now, part)
      and not distorts(now, part)
      and not hisses(now, part)
  }

  claim request.is_met(now)
}
