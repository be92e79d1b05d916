// One run through a list of requests, and the stars that it earns.
import ./agreement { Agreement }
import ./cue { Cue }
import ./move { Act }
import ./rig { Rig }
import ./round { Round, is_a_bang }

pub type Session {
  pub readonly cues: List<Cue>,
  pub readonly finished: List<Round> = [],
  // It's none once the last request is over.
  pub readonly current: Round?,
}
  // The requests come in order, and none is left out.
  claim match @current {
    some(round) => @finished.size < @cues.size and identical(round.cue, @cues[@finished.size])
    none => @finished.size == @cues.size
  }
  claim if @current is some(round) { follows(round, @finished, @finished.size) }
  claim every index in 0..@finished.size { follows(@finished[index], @finished, index) }
  // Whatever was done before it, a request is fair if it's fair on the rig that it was written for.
  claim if @current is some(round) and round.cue.is_fair_afresh() {
    round.cue.is_fair(round.unharmed, round.request.agreed)
  }

// A request that's met leaves the rig that met it, and any other leaves the rig that it found.
spec fn left_by(round: Round) -> Rig {
  match round.verdict {
    :accepted => round.rig
    :refused | :not_asked => round.unharmed
  }
}

// A request starts from the rig and the agreement that it's left, unless it wouldn't be fair there.
spec fn inherits(round: Round, rig: Rig, agreed: Agreement) -> Bool {
  if round.cue.is_fair(rig, agreed) {
    identical(round.unharmed, rig) and identical(round.request.agreed, agreed)
  } else {
    identical(round.unharmed, round.cue.fresh_rig)
      and identical(round.request.agreed, Agreement(round.cue.fresh_rig))
  }
}

// Whether a round starts as it should after this many of the finished ones.
spec fn follows(round: Round, finished: [Round], count: Int) -> Bool {
  previous =
    finished.get(count - 1) else return identical(round.request.agreed, Agreement(round.unharmed))
  inherits(round, left_by(previous), agreement_to_pass_on(previous))
}

pub spec fn is_set_afresh(round: Round, previous: Round) -> Bool {
  not round.cue.is_fair(left_by(previous), agreement_to_pass_on(previous))
}

spec fn has_a_bang(session: Session) -> Bool {
  (any round in session.finished { round.has_banged() })
    or (session.current is some(current) and current.has_banged())
}

pub fn Session.new(cues: [Cue], rig: Rig) -> Session {
  claim result.cues == cues and result.finished.is_empty() and not has_a_bang(result)
  claim if result.current is some(round) { inherits(round, rig, Agreement(rig)) }

  Session { cues, current: round_at(cues, 0, rig, Agreement(rig)) }
}

fn round_at(cues: [Cue], index: Size, rig: Rig, agreed: Agreement) -> Round? {
  cue = try cues.get(index)
  if cue.is_fair(rig, agreed) { return Round(cue, rig, agreed) }
  Round(cue, cue.fresh_rig, Agreement(cue.fresh_rig))
}

fn rig_to_pass_on(round: Round) -> Rig {
  if round.verdict == :accepted { round.rig } else { round.unharmed }
}

fn agreement_to_pass_on(round: Round) -> Agreement {
  if round.verdict != :accepted { return round.request.agreed }
  round.request.agreed.renewed(round.request.goals, round.rig)
}

pub fn Session.act(edit self, act: Act) {
  claim identical(self, Session { ..old self, current: @current })
  claim @current?.unharmed == (old @current)?.unharmed
  claim if old @current is some(was) {
    @current?.rig == match act {
      :change(change) => was.rig.changed(change)
      :reset => was.request.before
    }
  }

  claim has_a_bang(self)
    == (has_a_bang(old self) or (old @current is some(was) and is_a_bang(was.rig, act)))

  if edit @current is some(round) { round.act(act) }
}

pub fn Session.undo(edit self) {
  claim has_a_bang(self) == has_a_bang(old self)
  claim identical(self, Session { ..old self, current: @current })
  claim if old @current is some(was) {
    @current is some(round)
      and identical(round.request, was.request)
      and round.rig == was.history.rig_after(
        if was.history.moves.is_empty() { 0 } else { was.history.moves.size - 1 }
      )
  }

  if edit @current is some(round) { round.undo() }
}

pub fn Session.ask(edit self) {
  claim has_a_bang(self) == has_a_bang(old self)
  claim identical(self, Session { ..old self, current: @current })
  claim @current?.unharmed == (old @current)?.unharmed
  claim if old @current is some(was) {
    @current?.rig == was.rig and (@current?.verdict == :accepted) == was.request.is_met(was.rig)
  }

  if edit @current is some(round) { round.ask() }
}

// Goes on to the next request. One that wasn't accepted is skipped, and both its mishaps and its
// moves are undone, so that the next doesn't inherit its faults.
pub fn Session.move_on(edit self) {
  claim has_a_bang(self) == has_a_bang(old self)
  claim match old @current {
    some(round) => identical(@finished, old @finished + [round]) and identical(@cues, old @cues)
    none => identical(self, old self)
  }

  claim if @current is some(next) {
    identical(next.rig, next.request.before) and next.verdict == :not_asked
  }

  round = @current.take() else return
  (rig, agreed) = (rig_to_pass_on(round), agreement_to_pass_on(round))
  @finished.push(round)
  @current = round_at(@cues, @finished.size, rig, agreed)
}

// Whether the request that's under way had to start from its own rig.
pub fn Session.was_set_afresh(self) -> Bool {
  round = @current else return false
  previous = @finished.last() else return false
  round.unharmed != rig_to_pass_on(previous)
    or round.request.agreed != agreement_to_pass_on(previous)
}

// Whether it has been begun, and isn't over.
pub fn Session.is_under_way(self) -> Bool {
  @current is some(round)
    and not (@finished.is_empty()
      and round.history.moves.is_empty()
      and round.costly_slips.is_empty())
}

// Every round so far, including the one that's under way.
pub fn Session.rounds(self) -> List<Round> {
  if @current is some(round) { @finished + [round] } else { @finished }
}

pub fn Session.met_count(self) -> Int { @rounds().count(round => round.verdict == :accepted) }

pub table Star | label: Str {
  complete     | "Every request met"
  first_time   | "…and each at the first asking"
  gentle       | "…and no bang, feedback or distortion of your making"
}

spec fn deserves(round: Round, star: Star) -> Bool {
  round.verdict == :accepted and match star {
    :complete => true
    :first_time => round.first_verdict == :accepted
    :gentle => not round.has_banged()
      and not round.has_caused(:feedback)
      and not round.has_caused(:distortion)
  }
}

// Skipping a request is no way to earn any of them.
pub fn Session.has_earned(self, star: Star) -> Bool {
  claim if star == :gentle and has_a_bang(self) { not result }

  spec is_earned_so_far = every round in @finished { deserves(round, star) }
  claim result == match @current {
    some(round) => is_earned_so_far and @finished.size + 1 == @cues.size and deserves(round, star)
    none => is_earned_so_far
  }

  if @met_count() < @cues.size { return false }
  match star {
    :complete => true
    :first_time => @rounds().all(round => round.first_verdict == :accepted)
    :gentle => @rounds().all(round => round.is_gentle())
  }
}

pub fn Session.star_count(self) -> Int { Star.all.count(star => @has_earned(star)) }
