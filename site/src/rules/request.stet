// When a request is met, and what stands in its way.
import ./agreement { Agreement }
import ./band { Listener, Part, Source }
import ./desk { aux_of, off }
import ./faults { distortion_stage, distorts, feeds_back, hiss_stage, hisses, rings }
import ./goals { Goal, range_just_under }
import ./path { Stage, arrival, first_gap, follows_faders, loudness, probe, skips_faders }
import ./request_claims { is_beyond_blame }
import ./rig { Rig }
import ./signal { inaudible }

// Nobody notices a part of their mix moving by this many decibels.
pub const tolerance = 2

// `before` is the rig as it was when the request was made.
pub data Request { before: Rig, agreed: Agreement, goals: List<Goal> }

// The worst comes first.
pub table Fault | label: Str {
  feedback      | "Feedback"
  distortion    | "Distortion"
  hiss          | "Hiss"
  ringing       | "Ringing"
  change        | "Unwanted change"
}

pub data Trouble { fault: Fault, part: Part }

pub fn Request.is_met(self, rig: Rig) -> Bool {
  claim never panics
  spec is_clean = every trouble: Trouble { not @has_trouble(rig, trouble) }
  claim result == (is_clean and every goal in @goals { goal.is_reached(rig) })

  @goals.all(goal => goal.is_reached(rig)) and @troubles(rig).is_empty()
}

pub fn Request.troubles(self, rig: Rig) -> List<Trouble> {
  claim every trouble: Trouble { result.has(trouble) == @has_trouble(rig, trouble) }

  possible = possible_troubles()
  found = possible.filter(trouble => @has_trouble(rig, trouble))
  prove every trouble in possible { found.has(trouble) == @has_trouble(rig, trouble) }

  found
}

pub fn possible_troubles() -> List<Trouble> {
  claim every trouble: Trouble { result.has(trouble) }

  Fault.all.flat_map(fault => {
    Source.all.flat_map(source => {
      Listener.all.map(listener => Trouble { fault, part: Part(source, listener) })
    })
  })
}

pub fn Request.has_trouble(self, rig: Rig, trouble: Trouble) -> Bool {
  claim never panics

  Trouble { fault, part } = trouble
  match fault {
    :feedback => feeds_back(rig, part)
    :distortion => distorts(rig, part)
    :hiss => hisses(rig, part)
    :ringing => rings(rig, part)
    :change =>
      not @frees(part) and max(@shift(rig, part).abs(), @drift(rig, part).abs()) > tolerance
  }
}

pub fn Request.frees(self, part: Part) -> Bool { @goals.any(goal => goal.frees(part)) }

// Whether this part is under repair, and isn't yet back where it's wanted.
pub fn Request.is_unmended(self, rig: Rig, part: Part) -> Bool {
  @goals.any(goal => goal is :repair(_, _, _) and goal.frees(part) and not goal.is_reached(rig))
}

// The lowest and highest loudness that will do on `rig`, where the request sets both.
pub fn Request.wanted_range(self, rig: Rig, part: Part) -> (Int, Int)? {
  match @goals.first_where(goal => goal.frees(part)) {
    none if @goals.has(:stays_silent(part)) => (inaudible, inaudible)
    none => near_both(loudness(@before, part), @agreed.level(part))
    some(:level(_, low, high) | :repair(_, low, high)) => (low, high)
    some(:just_under(_, top)) => {
      (low, high) = range_just_under(rig, Part(top, part.listener))
      if low <= high { (low, high) } else { none }
    }
    some(_) => none
  }
}

// The lowest and highest levels that are within the tolerance of both of these.
pub fn near_both(was: Int, agreed: Int) -> (Int, Int) {
  (max(was, agreed) - tolerance, min(was, agreed) + tolerance)
}

// How much louder a source has become for a listener since the request was made.
pub fn Request.shift(self, rig: Rig, part: Part) -> Int {
  loudness(rig, part) - loudness(@before, part)
}

// How much louder it is than its agreed level.
pub fn Request.drift(self, rig: Rig, part: Part) -> Int {
  loudness(rig, part) - @agreed.level(part)
}

// `is_for_post` says that the send stands in for a fader that Post has taken out of the path.
pub data Blame { stage: Stage, is_for_post: Bool = false }

// The stage that answers for a trouble.
pub fn Request.origin(self, rig: Rig, trouble: Trouble) -> Blame? {
  claim never panics
  claim if @has_trouble(rig, trouble) { result is not none }

  Trouble { fault, part } = trouble
  match fault {
    :feedback | :ringing => Blame { stage: :speaker }
    :distortion => Blame { stage: try distortion_stage(rig, part) }
    :hiss => Blame { stage: try hiss_stage(rig, part) }
    :change if @shift(rig, part).abs() > tolerance => @blame(@before, rig, part)
    :change => @blame(@agreed.rig_for(part), rig, part)
  }
}

// What answers for a part's level having changed since `before`. That's never a gain that's where
// this request wants it, or a fader that isn't in the path, since neither can put it right.
pub fn Request.blame(self, before: Rig, rig: Rig, part: Part) -> Blame {
  claim not is_beyond_blame(result.stage, self, rig, part)

  good_input = Goal.good_input(part.source)
  match change_stage(before, rig, part) {
    :gain if @goals.has(good_input) and good_input.is_reached(rig) => Blame {
      stage: if skips_faders(rig, part.listener) { :send } else { :fader },
    }
    :fader if skips_faders(rig, part.listener) => Blame { stage: :send, is_for_post: true }
    stage => Blame { stage }
  }
}

// The stage at which a part's level has changed since `before`.
fn change_stage(before: Rig, rig: Rig, part: Part) -> Stage {
  stage = if first_gap(rig, part) is some(gap) {
    gap.stage
  } else if first_gap(before, part) is some(old_gap) {
    // Other sounds or listeners may need the cable or the speaker, so this part's own way in is
    // blamed before them.
    if opened_way_in(before, rig, part) is some(opened) { return opened }
    old_gap.stage
  } else {
    drift_stage(before, rig, part)
  }

  if can_compare(before, rig, part.listener, stage) { stage } else { :speaker }
}

// A speaker on another output hears another mix, whose stages can't be compared with the old's.
fn can_compare(before: Rig, rig: Rig, listener: Listener, stage: Stage) -> Bool {
  rig.bus_of(listener) == before.bus_of(listener) or Int(stage) <= Int(Stage.mute)
}

// The send, Main button or fader that now lets a source into a listener's mix, if it didn't before.
fn opened_way_in(before: Rig, rig: Rig, part: Part) -> Stage? {
  was = before.strips[try rig.channel_of(part.source)]
  bus = try rig.bus_of(part.listener)
  was_sent = if aux_of(bus) is some(aux) { was.send(aux) != off } else { was.is_in_main }
  if not was_sent { return :send }
  if was.fader == off and follows_faders(before, bus) { :fader } else { none }
}

// A change that a later control makes up for does no harm, so this is the first stage from which
// the level stays out of tolerance, on the same side, all the way to the speaker.
fn drift_stage(before: Rig, rig: Rig, part: Part) -> Stage {
  proved require arrival(rig, part) is not none
  proved require arrival(before, part) is not none

  is_louder = loudness(rig, part) > loudness(before, part)
  var found = Stage.speaker
  for stage in reverse Stage.all {
    if not can_compare(before, rig, part.listener, stage) { continue }
    rise = level_at(rig, part, stage) - level_at(before, part, stage)
    drift = if is_louder { rise } else { -rise }
    if drift <= tolerance { break }
    found = stage
  }

  found
}

fn level_at(rig: Rig, part: Part, stage: Stage) -> Int {
  proved require arrival(rig, part) is not none
  claim never panics
  claim -1000 <= result <= 1000  // This is only so that two levels can be subtracted.

  probe(rig, part, stage)?.level else panic("a signal that arrives passes every stage")
}
