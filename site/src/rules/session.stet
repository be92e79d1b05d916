// One run through a list of requests, and the stars that it earns.
import ./cue { Cue }
import ./rig { Rig }
import ./round { Act, Round }

pub type Session {
  pub readonly cues: List<Cue>,
  pub readonly finished: List<Round> = [],
  // It's none once the last request is over.
  pub readonly current: Round?,
}

pub fn Session.new(cues: [Cue], rig: Rig) -> Session {
  Session { cues, current: round_at(cues, 0, rig) }
}

fn round_at(cues: [Cue], index: Size, rig: Rig) -> Round? { Round(try cues.get(index), rig) }

pub fn Session.act(edit self, act: Act) {
  if edit @current is some(round) { round.act(act) }
}

pub fn Session.ask(edit self) {
  if edit @current is some(round) { round.ask() }
}

// Goes on to the next request. One that wasn't accepted is skipped, and both its mishaps and its
// moves are undone, so that the next doesn't inherit its faults.
pub fn Session.move_on(edit self) {
  round = @current.take() else return
  rig = if round.verdict == :accepted { copy round.rig } else { copy round.unharmed }
  @finished.push(round)
  @current = round_at(@cues, @finished.size, rig)
}

// Every round so far, including the one that's under way.
pub fn Session.rounds(self) -> List<Round> {
  if @current is some(round) { @finished + [round] } else { @finished }
}

pub fn Session.met_count(self) -> Int { @rounds().count(round => round.verdict == :accepted) }

pub table Star | label: Str {
  complete     | "Every request met"
  first_time   | "…and each at the first asking"
  gentle       | "…and no feedback or distortion of your making"
}

// Skipping a request is no way to earn any of them.
pub fn Session.has_earned(self, star: Star) -> Bool {
  if @met_count() < @cues.size { return false }
  match star {
    :complete => true
    :first_time => not @rounds().any(round => round.was_ever_refused)
    :gentle =>
      not @rounds().any(round => round.has_caused(:feedback) or round.has_caused(:distortion))
  }
}

pub fn Session.star_count(self) -> Int { Star.all.count(star => @has_earned(star)) }
