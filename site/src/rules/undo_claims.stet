// What Undo does to the desk, stated from the volunteer's acts and not from their record.
import ./move { Act, is_same_knob_or_fader }
import ./round { Round }

fn after_act(round: Round, act: Act) -> Round {
  var next = round
  next.act(act)
  next
}

fn after_undo(round: Round) -> Round {
  var next = round
  next.undo()
  next
}

// The record goes back with the rig, so a second Undo finds the move before.
pub proof fn undo_puts_everything_back(round: Round, act: Act) {
  spec moved = after_act(round, act)
  spec undone = after_undo(moved)
  spec is_a_new_move = moved.history.moves.size > round.history.moves.size
  spec could_join = round.history.moves.size > round.history.ended_count
    and round.history.moves.last() is some(last)
    and is_same_knob_or_fader(last.act, act)

  claim if moved.rig != round.rig and not could_join { is_a_new_move }
  claim if is_a_new_move {
    undone.rig == round.rig and identical(undone.history.moves, round.history.moves)
  }
}

pub proof fn undo_takes_back_the_whole_of_a_sweep(round: Round, act: Act) {
  spec moved = after_act(round, act)

  claim if moved.history.moves.size == round.history.moves.size {
    after_undo(moved).rig == after_undo(round).rig
  }
}

pub proof fn undo_never_goes_back_past_the_request(round: Round) {
  spec undone = after_undo(round)
  spec as_asked = round.cue.request(round.unharmed, round.request.agreed).before

  claim if round.history.moves.size <= 1 { undone.rig == as_asked }
  claim undone.rig == as_asked or any move in round.history.moves { undone.rig == move.after }
  claim undone.rig.broken_line == as_asked.broken_line
}

// Anything that the volunteer can do during a request.
pub type Step = act(Act) | undo | ask

fn after_step(round: Round, step: Step) -> Round {
  var next = round
  match step {
    :act(act) => next.act(act)
    :undo => next.undo()
    :ask => next.ask()
  }

  next
}

// Whatever follows an asking, each move from before it stays just as it was until it's taken back.
// `rounds[count]` is the round after that many of the steps, and `index` is the move's place.
pub proof fn no_move_runs_across_an_asking(
  rounds: [Round],
  steps: [Step],
  count: Size,
  index: Size,
) {
  require 0 < count <= steps.size < rounds.size
  require every at, step in steps {
    after_step(rounds[at], step) returns _
      and identical(rounds[at + 1], after_step(rounds[at], step))
  }

  require steps[0] == :ask and index < rounds[0].history.moves.size
  require every at in 0..count {
    steps[at] != :undo or index < rounds[at + 1].history.moves.size
  }

  claim identical(rounds[count].history.moves.get(index), some(rounds[0].history.moves[index]))

  // This carries the proof from one step to the next.
  claim index < rounds[count].history.ended_count

  if count > 1 {
    no_move_runs_across_an_asking(rounds, steps, count - 1, index)
  }
}
