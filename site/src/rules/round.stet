// The work on one request, with a record of each move for the debrief.
import ./agreement { Agreement }
import ./band { Listener, Part }
import ./bangs { bangs }
import ./causes { Causes }
import ./cue { Cue }
import ./move { Act, Move, Slip, is_same_knob_or_fader }
import ./path { loudness }
import ./request { Fault, Request, Trouble, possible_troubles, tolerance }
import ./rig { Rig }

// What the musician said about the rig as it stands.
pub type Verdict = not_asked | refused | accepted

pub type Round {
  pub readonly cue: Cue,
  // The rig before the cue's mishaps.
  pub readonly unharmed: Rig,
  pub readonly request: Request,
  pub readonly rig: Rig,
  pub readonly moves: List<Move> = [],
  // How many of those were made before the latest asking, which ended their sweeps for good.
  pub readonly ended_count: Size = 0,
  pub readonly costly_slips: List<Slip> = [],
  // Everyone whose speaker the latest act banged in.
  pub readonly just_banged: List<Listener> = [],
  pub readonly verdict: Verdict = :not_asked,
  // What they said the very first time that they were asked.
  pub readonly first_verdict: Verdict = :not_asked,
  causes: Causes,
}
  claim @cue.request(@unharmed, @request.agreed) returns _
  claim identical(@request, @cue.request(@unharmed, @request.agreed))
  claim if @verdict == :accepted { @request.is_met(@rig) }
  claim if @verdict == :refused { not @request.is_met(@rig) }
  claim @ended_count <= @moves.size
  // No sweep bangs, so joining one up never loses a bang.
  claim every move in @moves { move.banged.is_empty() or not move.act.is_a_knob_or_fader() }
  // The record leads from the request to the rig, by the volunteer's own moves and nothing else.
  claim @rig == rig_at(@request.before, @moves, @moves.size)
  claim is_a_trail(@request.before, @moves)

spec fn rig_at(start: Rig, moves: [Move], count: Int) -> Rig {
  if count == 0 { start } else { moves[count - 1].after }
}

spec fn outcome(act: Act, rig: Rig, start: Rig) -> Rig {
  match act {
    :change(change) => rig.changed(change)
    :reset => start
  }
}

spec fn is_a_trail(start: Rig, moves: [Move]) -> Bool {
  every index, move in moves {
    move.before == rig_at(start, moves, index)
      and move.after == outcome(move.act, move.before, start)
      and move.after.broken_line == start.broken_line
  }
}

// An act is a move of its own, or else it carries on the last one's sweep, and may cancel it out.
spec fn is_noted(was: [Move], now: [Move], act: Act) -> Bool {
  is_new = now.size == was.size + 1 and now[was.size].act == act
  is_joined = was.last() is some(last)
    and is_same_knob_or_fader(last.act, act)
    and (now.size == was.size - 1 or (now.size == was.size and now[was.size - 1].act == act))
  kept = if is_new { was.size } else { was.size - 1 }
  (is_new or is_joined) and every index in 0..kept { identical(now[index], was[index]) }
}

pub spec fn is_a_bang(rig: Rig, act: Act) -> Bool {
  act is :change(change) and not bangs(rig, change).is_empty()
}

pub fn Round.new(cue: Cue, rig: Rig, agreed: Agreement) -> Round {
  claim identical(result.request.before, result.rig) and identical(result.request.agreed, agreed)
  claim identical(result.cue, cue) and identical(result.unharmed, rig)
  claim result.verdict == :not_asked and result.first_verdict == :not_asked
  claim not result.has_banged() and result.just_banged.is_empty()

  request = cue.request(rig, agreed)
  Round { cue, unharmed: rig, rig: request.before, causes: Causes(request), request }
}

pub fn Round.act(edit self, act: Act) {
  // No move shifts the levels that the tolerance is measured from.
  claim identical(@request, old @request)
  claim identical(@cue, old @cue) and identical(@unharmed, old @unharmed)
  claim @first_verdict == old @first_verdict and identical(@costly_slips, old @costly_slips)
  claim match act {
    :change(change) => @rig == (old @rig).changed(change)
    :reset => @rig == @request.before
  }

  claim if @rig == old @rig { identical(self, old self) } else { is_noted(old @moves, @moves, act) }

  claim @ended_count == old @ended_count
  claim every index in 0..@ended_count { identical(@moves[index], (old @moves)[index]) }

  // A bang goes on the record with its speakers, and stays in its place there.
  claim @has_banged() == (old @has_banged() or is_a_bang(old @rig, act))
  claim if act is :change(change) and is_a_bang(old @rig, act) {
    @moves.last() is some(last) and last.act == act and last.banged == bangs(old @rig, change)
  }

  claim every index, move in old @moves {
    move.banged.is_empty() or (index < @moves.size and identical(@moves[index], move))
  }

  (after, banged) = match act {
    :change(change) => (@rig.changed(change), bangs(@rig, change))
    :reset => (@request.before, List<Listener>())
  }

  if after == @rig { return }
  @verdict = :not_asked
  @just_banged = banged
  troubles = @request.troubles(after)
  @record(act, after, troubles, banged)
  @causes.attribute(troubles, @rig, @request)
}

// Takes back the latest move, but not what anyone heard of it.
pub fn Round.undo(edit self) {
  claim identical(@request, old @request)
  claim identical(@cue, old @cue) and identical(@unharmed, old @unharmed)
  claim if old @moves.is_empty() {
    identical(self, old self)
  } else {
    identical(old @moves, @moves + [(old @moves)[@moves.size]])
      and @rig == (old self).rig_after(@moves.size)
      and @verdict == :not_asked
      and @just_banged.is_empty()
  }

  claim @ended_count == min(old @ended_count, @moves.size)

  // Nothing that a star depends on is won back or lost.
  claim @first_verdict == old @first_verdict and @has_banged() == old @has_banged()
  claim every fault: Fault { @has_caused(fault) == old @has_caused(fault) }

  // A move that banged stays on the record with its speakers, among the slips.
  claim if old @moves.last() is some(last) and not last.banged.is_empty() {
    @costly_slips.last() is some(slip) and identical(slip.move, last) and slip.move.before == @rig
  }

  claim every index, slip in old @costly_slips { identical(@costly_slips.get(index), some(slip)) }

  move = @moves.last() else return
  @verdict = :not_asked
  @rig = move.before
  @moves.pop()
  @ended_count = min(@ended_count, @moves.size)
  @just_banged = []
  @causes.take_back(move)
  heard = move.brought_in.filter(it => @causes.is_costly(it.fault))
  if not (move.banged.is_empty() and heard.is_empty()) { @costly_slips.push(Slip { move, heard }) }
}

// One sweep of a control is one move, and an asking ends it. A sweep into trouble and out again is
// two, as is one out of trouble and in again, so that the debrief still shows the trouble.
fn Round.record(edit self, act: Act, after: Rig, troubles: [Trouble], banged: [Listener]) {
  proved require @verdict == :not_asked and after == outcome(act, @rig, @request.before)
  proved require banged.is_empty() or not act.is_a_knob_or_fader()
  claim identical(self, Round { ..old self, rig: after, moves: @moves })
  claim is_noted(old @moves, @moves, act)
  claim every index in 0..@ended_count { identical(@moves[index], (old @moves)[index]) }
  claim @has_banged() == (old @has_banged() or not banged.is_empty())
  claim banged.is_empty()
    or (@moves.last() is some(last) and last.act == act and last.banged == banged)
  claim every index, move in old @moves {
    move.banged.is_empty() or (index < @moves.size and identical(@moves[index], move))
  }

  continues_sweep = @moves.size > @ended_count
    and @moves.last() is some(last)
    and is_same_knob_or_fader(last.act, act)
    and last.brought_in.all(trouble => @suffers(after, trouble))
    and not possible_troubles().any(trouble => {
      @suffers(after, trouble)
        and @suffers(last.before, trouble)
        and not @suffers(last.after, trouble)
    })

  earlier = if continues_sweep { @moves.size - 1 } else { @moves.size }
  previous = @rig_after(earlier)
  inherited = if continues_sweep { @moves[earlier].inherited } else { @causes.inherited }
  brought_in = troubles.filter(trouble => not @suffers(previous, trouble))
  move = Move { act, before: previous, after, brought_in, banged, inherited }
  if continues_sweep {
    proof only_the_end_of_a_sweep_counts(previous, @moves[earlier].act, act, @request.before)
  }

  @rig = after
  @moves.truncate(earlier)
  if not (continues_sweep and previous == after) { @moves.push(move) }
}

// A howl builds up and dies away through ringing, so the record counts it as ringing too. Otherwise
// the sweep that cures a howl would be blamed for a ring.
fn Round.suffers(self, rig: Rig, trouble: Trouble) -> Bool {
  @request.has_trouble(rig, trouble)
    or (trouble.fault == :ringing
      and @request.has_trouble(rig, Trouble { ..trouble, fault: :feedback }))
}

proof fn only_the_end_of_a_sweep_counts(rig: Rig, earlier: Act, later: Act, start: Rig) {
  require is_same_knob_or_fader(earlier, later)
  claim outcome(later, outcome(earlier, rig, start), start) == outcome(later, rig, start)
}

// The rig as it was after this many moves.
pub fn Round.rig_after(self, count: Size) -> Rig {
  if count == 0 { @request.before } else { @moves[count - 1].after }
}

pub fn Round.ask(edit self) {
  claim @verdict == if @request.is_met(@rig) { :accepted } else { :refused }
  claim identical(@rig, old @rig) and identical(@request, old @request)
  claim identical(@cue, old @cue) and identical(@unharmed, old @unharmed)
  claim @first_verdict
    == if old @first_verdict == :not_asked { @verdict } else { old @first_verdict }
  claim identical(@moves, old @moves) and @ended_count == @moves.size

  @ended_count = @moves.size
  @verdict = if @request.is_met(@rig) { :accepted } else { :refused }
  if @first_verdict == :not_asked { @first_verdict = @verdict }
}

// A part's agreed level, if that's the only limit that it breaks on `rig`.
pub fn Round.broken_agreement(self, rig: Rig, part: Part) -> Int? {
  if @request.goals.any(goal => goal.asks_to_change(part)) { return none }
  was = if @request.frees(part) { @unharmed } else { @request.before }
  shift = loudness(rig, part) - loudness(was, part)
  if shift.abs() <= tolerance < @request.drift(rig, part).abs() {
    @request.agreed.level(part)
  } else {
    none
  }
}

// Whether this fault has ever been of the volunteer's making, and not a mishap's.
pub fn Round.has_caused(self, fault: Fault) -> Bool { @causes.caused.has(fault) }

pub fn Round.has_banged(self) -> Bool {
  @moves.any(move => not move.banged.is_empty())
    or @costly_slips.any(slip => not slip.move.banged.is_empty())
}

// Whether nothing in it has cost the third star.
pub fn Round.is_gentle(self) -> Bool {
  not @has_banged() and not Fault.all.any(fault => @causes.is_costly(fault))
}
