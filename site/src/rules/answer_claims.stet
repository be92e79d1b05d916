// The model answer does no harm on its way, whatever rig it starts from. Its moves are of three
// kinds: switching a speaker off, working while they're all off, and switching one on at the end.
import ./band { Listener, Part }
import ./bangs { bangs }
import ./faults { distorts, feeds_back }
import ./model_answer { is_in_a_safe_order, model_answer }
import ./path { arrival }
import ./request { Request }
import ./request_claims { nobody_is_left_with_a_fault }
import ./rig { Change, Rig, partway }

// Any feedback or distortion after one of its moves was there before that move.
pub proof fn the_model_answer_does_no_harm(request: Request, index: Size, part: Part) {
  spec moves = model_answer(request)

  require request.is_met(request.before.after(moves)) and index < moves.size

  spec before = partway(request.before, moves, index)
  spec after = before.changed(moves[index])
  claim not bangs(before, moves[index]).has(part.listener)
  claim if feeds_back(after, part) { feeds_back(before, part) }
  claim if distorts(after, part) { distorts(before, part) }

  a_sound_can_be_followed(before, part)
  a_sound_can_be_followed(after, part)
  match moves[index] {
    :power(switched, false) => {
      a_power_switch_changes_no_sound(before, switched, false, part)
      the_same_sound_has_the_same_faults(before, after, part)
    }
    :power(_, true) => {
      spec last = request.before.after(moves)
      a_sound_can_be_followed(last, part)
      nobody_is_left_with_a_fault(request, last, part)
      what_is_switched_on_is_final(request.before, moves, index, moves.size, part)
    }
    else => speakers_stay_off(request.before, moves, index, part.listener)
  }
}

proof fn speakers_stay_off(rig: Rig, moves: [Change], count: Size, listener: Listener) {
  require is_in_a_safe_order(moves) and Int(listener) < count <= moves.size
  require every index in 0..count { moves[index] is not :power(_, true) }
  claim not partway(rig, moves, count).is_powered(listener)

  if count - 1 > Int(listener) { speakers_stay_off(rig, moves, count - 1, listener) }
}

proof fn what_is_switched_on_is_final(
  rig: Rig,
  moves: [Change],
  index: Size,
  count: Size,
  part: Part,
) {
  require is_in_a_safe_order(moves)
    and index < count <= moves.size
    and moves[index] is :power(_, true)

  spec early = partway(rig, moves, index + 1)
  spec late = partway(rig, moves, count)
  claim if early.is_powered(part.listener) {
    late.is_powered(part.listener) and arrival(late, part) == arrival(early, part)
  }

  if count - 1 > index and moves[count - 1] is :power(switched, true) {
    what_is_switched_on_is_final(rig, moves, index, count - 1, part)
    a_power_switch_changes_no_sound(partway(rig, moves, count - 1), switched, true, part)
  }
}

proof fn a_power_switch_changes_no_sound(rig: Rig, switched: Listener, is_on: Bool, part: Part) {
  spec after = rig.changed(:power(switched, is_on))
  claim if rig.is_powered(part.listener) and after.is_powered(part.listener) {
    arrival(after, part) == arrival(rig, part)
  }
}

proof fn a_sound_can_be_followed(rig: Rig, part: Part) {
  claim arrival(rig, part) returns _
  claim rig.is_powered(part.listener) or not (feeds_back(rig, part) or distorts(rig, part))
  claim feeds_back(rig, part) returns _
  claim distorts(rig, part) returns _
}

proof fn the_same_sound_has_the_same_faults(one: Rig, other: Rig, part: Part) {
  claim if arrival(one, part) == arrival(other, part) {
    feeds_back(one, part) == feeds_back(other, part)
      and distorts(one, part) == distorts(other, part)
  }
}
