// The moves of one request, as the debrief lists them and Undo takes them back.
import ./move { Act, Move, is_same_knob_or_fader }
import ./rig { Rig }

pub type History {
  // The rig as it was when the request was made.
  pub readonly start: Rig,
  pub readonly moves: List<Move> = [],
  // How many of those were made before the latest asking, which ended their sweeps for good.
  pub readonly ended_count: Size = 0,
}
  claim @ended_count <= @moves.size
  // No sweep bangs, so joining one up never loses a bang.
  claim every move in @moves { move.banged.is_empty() or not move.act.is_a_knob_or_fader() }
  claim is_a_trail(@start, @moves)

pub spec fn rig_at(start: Rig, moves: [Move], count: Int) -> Rig {
  if count == 0 { start } else { moves[count - 1].after }
}

pub spec fn outcome(act: Act, rig: Rig, start: Rig) -> Rig {
  match act {
    :change(change) => rig.changed(change)
    :reset => start
  }
}

spec fn is_a_trail(start: Rig, moves: [Move]) -> Bool {
  every index, move in moves {
    move.before == rig_at(start, moves, index)
      and move.after == outcome(move.act, move.before, start)
      and move.after.broken_line == start.broken_line
  }
}

// An act is a move of its own, or else it carries on the last one's sweep, and may cancel it out.
pub spec fn is_noted(was: [Move], now: [Move], act: Act) -> Bool {
  is_new = now.size == was.size + 1 and now[was.size].act == act
  is_joined = was.last() is some(last)
    and is_same_knob_or_fader(last.act, act)
    and (now.size == was.size - 1 or (now.size == was.size and now[was.size - 1].act == act))
  kept = if is_new { was.size } else { was.size - 1 }
  (is_new or is_joined) and every index in 0..kept { identical(now[index], was[index]) }
}

pub fn History.new(start: Rig) -> History { History { start } }

// The rig as it was after this many moves.
pub fn History.rig_after(self, count: Size) -> Rig {
  if count == 0 { @start } else { @moves[count - 1].after }
}

// The last move, unless there has been an asking since. No other can be carried on as a sweep.
pub fn History.open_move(self) -> read Move? {
  if @moves.size > @ended_count { @moves.last() } else { none }
}

pub fn History.add(edit self, take move: Move) {
  proved require move.before == rig_at(@start, @moves, @moves.size)
  proved require move.after == outcome(move.act, move.before, @start)
  proved require move.banged.is_empty() or not move.act.is_a_knob_or_fader()

  @moves.push(move)
}

pub fn History.take_back(edit self) -> Move? {
  move = @moves.pop()
  @ended_count = min(@ended_count, @moves.size)
  move
}

pub fn History.end_sweeps(edit self) { @ended_count = @moves.size }
