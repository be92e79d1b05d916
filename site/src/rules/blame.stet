// The faults that a part is marked with, and the stage of its path that's blamed for each.
import ./band { Listener, Part }
import ./baseline { baseline_for }
import ./desk { aux_of, off }
import ./faults { distortion_stage, hiss_stage }
import ./goals { Goal }
import ./path { Stage, arrival, first_gap, follows_faders, loudness, probe, skips_faders }
import ./request { Request, Trouble, tolerance }
import ./request_claims { is_beyond_blame }
import ./rig { Rig }
import ./round { Round }

// `is_for_post` says that the send stands in for a fader that Post has taken out of the path.
pub data Blame { stage: Stage, is_for_post: Bool = false }

// A part is marked with the request's troubles, and a repair that's out of range is marked as an
// unwanted change too. If it doesn't arrive at all, its gap explains it.
pub fn is_marked(request: Request, rig: Rig, trouble: Trouble) -> Bool {
  Trouble { fault, part } = trouble
  request.has_trouble(rig, trouble)
    or (fault == :change and request.is_unmended(rig, part) and arrival(rig, part) is not none)
}

pub fn blame_for(round: Round, rig: Rig, trouble: Trouble) -> Blame? {
  claim never panics
  claim if round.request.has_trouble(rig, trouble) { result is not none }
  claim if trouble.fault == :change { result is not none }

  Trouble { fault, part } = trouble
  match fault {
    :feedback | :ringing => Blame { stage: :speaker }
    :distortion => Blame { stage: try distortion_stage(rig, part) }
    :hiss => Blame { stage: try hiss_stage(rig, part) }
    :change => {
      before = baseline_for(round, rig, part).rig(round, part)
      blame_for_change(before, rig, part, round.request)
    }
  }
}

// That's the stage where it changed, unless this is a gain that's where the request wants it, or a
// fader that isn't in the path. Neither of those can put it right, so they pass the blame on.
fn blame_for_change(before: Rig, rig: Rig, part: Part, request: Request) -> Blame {
  claim not is_beyond_blame(result.stage, request, rig, part)

  good_input = Goal.good_input(part.source)
  match where_it_changed(before, rig, part) {
    :gain if request.goals.has(good_input) and good_input.is_reached(rig) => Blame {
      stage: if skips_faders(rig, part.listener) { :send } else { :fader },
    }
    :fader if skips_faders(rig, part.listener) => Blame { stage: :send, is_for_post: true }
    stage => Blame { stage }
  }
}

// The stage at which a part's level has changed since `before`.
fn where_it_changed(before: Rig, rig: Rig, part: Part) -> Stage {
  stage = if first_gap(rig, part) is some(gap) {
    gap.stage
  } else if first_gap(before, part) is some(old_gap) {
    // Other sounds or listeners may need the cable or the speaker, so this part's own way in is
    // blamed before them.
    if opened_way_in(before, rig, part) is some(opened) { return opened }
    old_gap.stage
  } else {
    where_it_leaves_tolerance(before, rig, part)
  }

  if can_compare(before, rig, part.listener, stage) { stage } else { :speaker }
}

// A speaker on another output hears another mix, whose stages can't be compared with the old's.
fn can_compare(before: Rig, rig: Rig, listener: Listener, stage: Stage) -> Bool {
  rig.bus_of(listener) == before.bus_of(listener) or Int(stage) <= Int(Stage.mute)
}

// The send, Main button or fader that now lets a source into a listener's mix, if it didn't before.
fn opened_way_in(before: Rig, rig: Rig, part: Part) -> Stage? {
  was = before.strips[try rig.channel_of(part.source)]
  bus = try rig.bus_of(part.listener)
  was_sent = if aux_of(bus) is some(aux) { was.send(aux) != off } else { was.is_in_main }
  if not was_sent { return :send }
  if was.fader == off and follows_faders(before, bus) { :fader } else { none }
}

// A change that a later control makes up for does no harm, so this is the first stage from which
// the level stays out of tolerance, on the same side, all the way to the speaker.
fn where_it_leaves_tolerance(before: Rig, rig: Rig, part: Part) -> Stage {
  proved require arrival(rig, part) is not none
  proved require arrival(before, part) is not none

  is_louder = loudness(rig, part) > loudness(before, part)
  var found = Stage.speaker
  for stage in reverse Stage.all {
    if not can_compare(before, rig, part.listener, stage) { continue }
    rise = level_at(rig, part, stage) - level_at(before, part, stage)
    distance = if is_louder { rise } else { -rise }
    if distance <= tolerance { break }
    found = stage
  }

  found
}

fn level_at(rig: Rig, part: Part, stage: Stage) -> Int {
  proved require arrival(rig, part) is not none
  claim never panics
  claim -1000 <= result <= 1000  // This is only so that two levels can be subtracted.

  probe(rig, part, stage)?.level else panic("a signal that arrives passes every stage")
}
