// What Undo does to the desk, stated from the volunteer's acts and not from their record.
import ./round { Act, Round, is_same_control }

fn after_act(round: Round, act: Act) -> Round {
  var next = round
  next.act(act)
  next
}

fn after_undo(round: Round) -> Round {
  var next = round
  next.undo()
  next
}

// The record goes back with the rig, so a second Undo finds the move before.
pub proof fn undo_puts_everything_back(round: Round, act: Act) {
  spec moved = after_act(round, act)
  spec undone = after_undo(moved)
  spec is_a_new_move = moved.moves.size > round.moves.size
  spec could_join = round.moves.last() is some(last) and is_same_control(last.act, act)

  claim if moved.rig != round.rig and not could_join { is_a_new_move }
  claim if is_a_new_move {
    undone.rig == round.rig and identical(undone.moves, round.moves)
  }
}

pub proof fn undo_takes_back_the_whole_of_a_sweep(round: Round, act: Act) {
  spec moved = after_act(round, act)

  claim if moved.moves.size == round.moves.size { after_undo(moved).rig == after_undo(round).rig }
}

pub proof fn undo_never_goes_back_past_the_request(round: Round) {
  spec undone = after_undo(round)
  spec as_asked = round.cue.request(round.unharmed, round.request.agreed).before

  claim if round.moves.size <= 1 { undone.rig == as_asked }
  claim undone.rig == as_asked or any move in round.moves { undone.rig == move.after }
  claim undone.rig.broken_line == as_asked.broken_line
}
