// The work on one request: what each act, Undo and asking does to its rig and its records.
import ./agreement { Agreement }
import ./band { Listener }
import ./bangs { bangs }
import ./causes { Causes }
import ./cue { Cue }
import ./history { History, is_noted, outcome, rig_at }
import ./move { Act, Move, Slip }
import ./request { Fault, Request, Trouble }
import ./rig { Rig }
import ./sweep { carries_on, new_since, only_the_end_of_a_sweep_counts }

// What the musician said about the rig as it stands.
pub type Verdict = not_asked | refused | accepted

pub type Round {
  pub readonly cue: Cue,
  // The rig before the cue's mishaps.
  pub readonly unharmed: Rig,
  pub readonly request: Request,
  pub readonly rig: Rig,
  pub readonly history: History,
  pub readonly costly_slips: List<Slip> = [],
  // Everyone whose speaker the latest act banged in.
  pub readonly just_banged: List<Listener> = [],
  pub readonly verdict: Verdict = :not_asked,
  // What they said the very first time that they were asked.
  pub readonly first_verdict: Verdict = :not_asked,
  causes: Causes,
}
  claim @cue.request(@unharmed, @request.agreed) returns _
  claim identical(@request, @cue.request(@unharmed, @request.agreed))
  claim if @verdict == :accepted { @request.is_met(@rig) }
  claim if @verdict == :refused { not @request.is_met(@rig) }
  // The history leads from the request to the rig, by the volunteer's own moves and nothing else.
  claim @history.start == @request.before
  claim @rig == rig_at(@request.before, @history.moves, @history.moves.size)

pub spec fn is_a_bang(rig: Rig, act: Act) -> Bool {
  act is :change(change) and not bangs(rig, change).is_empty()
}

pub fn Round.new(cue: Cue, rig: Rig, agreed: Agreement) -> Round {
  claim identical(result.request.before, result.rig) and identical(result.request.agreed, agreed)
  claim identical(result.cue, cue) and identical(result.unharmed, rig)
  claim result.verdict == :not_asked and result.first_verdict == :not_asked
  claim not result.has_banged() and result.just_banged.is_empty()

  request = cue.request(rig, agreed)
  Round {
    cue,
    unharmed: rig,
    rig: request.before,
    history: History(request.before),
    causes: Causes(request),
    request,
  }
}

pub fn Round.act(edit self, act: Act) {
  // No move shifts the levels that the tolerance is measured from.
  claim identical(@request, old @request)
  claim identical(@cue, old @cue) and identical(@unharmed, old @unharmed)
  claim @first_verdict == old @first_verdict and identical(@costly_slips, old @costly_slips)
  claim match act {
    :change(change) => @rig == (old @rig).changed(change)
    :reset => @rig == @request.before
  }

  claim if @rig == old @rig {
    identical(self, old self)
  } else {
    is_noted(old @history.moves, @history.moves, act)
  }

  claim @history.ended_count == old @history.ended_count
  claim every index in 0..@history.ended_count {
    identical(@history.moves[index], (old @history.moves)[index])
  }

  // A bang goes on the record with its speakers, and stays in its place there.
  claim @has_banged() == (old @has_banged() or is_a_bang(old @rig, act))
  claim if act is :change(change) and is_a_bang(old @rig, act) {
    @history.moves.last() is some(last)
      and last.act == act
      and last.banged == bangs(old @rig, change)
  }

  claim every index, move in old @history.moves {
    move.banged.is_empty()
      or (index < @history.moves.size and identical(@history.moves[index], move))
  }

  (after, banged) = match act {
    :change(change) => (@rig.changed(change), bangs(@rig, change))
    :reset => (@request.before, List<Listener>())
  }

  if after == @rig { return }
  @verdict = :not_asked
  @just_banged = banged
  troubles = @request.troubles(after)
  @record(act, after, troubles, banged)
  @causes.attribute(troubles, @rig, @request)
}

// Takes back the latest move, but not what anyone heard of it.
pub fn Round.undo(edit self) {
  claim identical(@request, old @request)
  claim identical(@cue, old @cue) and identical(@unharmed, old @unharmed)
  claim if old @history.moves.is_empty() {
    identical(self, old self)
  } else {
    identical(old @history.moves, @history.moves + [(old @history.moves)[@history.moves.size]])
      and @rig == (old @history).rig_after(@history.moves.size)
      and @verdict == :not_asked
      and @just_banged.is_empty()
  }

  claim @history.ended_count == min(old @history.ended_count, @history.moves.size)

  // Nothing that a star depends on is won back or lost.
  claim @first_verdict == old @first_verdict and @has_banged() == old @has_banged()
  claim every fault: Fault { @has_caused(fault) == old @has_caused(fault) }

  // A move that banged stays on the record with its speakers, among the slips.
  claim if old @history.moves.last() is some(last) and not last.banged.is_empty() {
    @costly_slips.last() is some(slip) and identical(slip.move, last) and slip.move.before == @rig
  }

  claim every index, slip in old @costly_slips { identical(@costly_slips.get(index), some(slip)) }

  move = @history.take_back() else return
  @verdict = :not_asked
  @rig = move.before
  @just_banged = []
  @causes.take_back(move)
  heard = move.brought_in.filter(it => @causes.is_costly(it.fault))
  if not (move.banged.is_empty() and heard.is_empty()) { @costly_slips.push(Slip { move, heard }) }
}

// An act that carries on a sweep takes the place of the last move, and starts where that did.
fn Round.record(edit self, act: Act, after: Rig, troubles: [Trouble], banged: [Listener]) {
  proved require @verdict == :not_asked and after == outcome(act, @rig, @request.before)
  proved require banged.is_empty() or not act.is_a_knob_or_fader()
  claim identical(self, Round { ..old self, rig: after, history: @history })

  var before = @rig, inherited = @causes.inherited
  if @history.open_move() is some(last) and carries_on(last, act, after, @request) {
    proof only_the_end_of_a_sweep_counts(last.before, last.act, act, @request.before)
    (before, inherited) = (last.before, last.inherited)
    _ = @history.take_back()
  }

  @rig = after
  if after == before { return }
  brought_in = new_since(before, troubles, @request)
  @history.add(Move { act, before, after, brought_in, banged, inherited })
}

pub fn Round.ask(edit self) {
  claim @verdict == if @request.is_met(@rig) { :accepted } else { :refused }
  claim identical(@rig, old @rig) and identical(@request, old @request)
  claim identical(@cue, old @cue) and identical(@unharmed, old @unharmed)
  claim @first_verdict
    == if old @first_verdict == :not_asked { @verdict } else { old @first_verdict }
  claim identical(@history.moves, old @history.moves)
    and @history.ended_count == @history.moves.size

  @history.end_sweeps()
  @verdict = if @request.is_met(@rig) { :accepted } else { :refused }
  if @first_verdict == :not_asked { @first_verdict = @verdict }
}

// Whether this fault has ever been of the volunteer's making, and not a mishap's.
pub fn Round.has_caused(self, fault: Fault) -> Bool { @causes.caused.has(fault) }

pub fn Round.has_banged(self) -> Bool {
  @history.moves.any(move => not move.banged.is_empty())
    or @costly_slips.any(slip => not slip.move.banged.is_empty())
}

// Whether nothing in it has cost the third star.
pub fn Round.is_gentle(self) -> Bool {
  not @has_banged() and not Fault.all.any(fault => @causes.is_costly(fault))
}
