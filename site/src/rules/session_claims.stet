// The harm that no answer and no skip can do to a later request.
import ./band { Part }
import ./cue_claims {
  a_spoiled_part_is_put_back, asks_for, drift, every_level_can_be_read, mentions, rise,
  the_unmentioned_stays_put,
}
import ./model_answer { model_answer }
import ./path { loudness }
import ./round { Round }
import ./session { Session, is_set_afresh }

pub proof fn no_request_is_spoiled_by_an_earlier_one(session: Session, round: Round) {
  require every cue in session.cues { cue.is_fair_afresh() }
  require identical(session.current, some(round))

  spec request = round.request
  claim every symptom in round.cue.symptoms { symptom.shows(round.unharmed, request.before) }
  claim not request.is_met(request.before)
  claim request.is_met(request.before.after(model_answer(request)))
}

// The tolerance starts after the mishaps, but a listener remembers their mix from before them.
pub proof fn no_mishap_gets_past_the_tolerance(session: Session, round: Round, part: Part) {
  require every cue in session.cues { cue.is_fair_afresh() }
  require identical(session.current, some(round)) and round.verdict == :accepted
  require every wish in round.cue.wishes {
    not mentions(wish, round.unharmed, round.request.before, part)
  }

  claim -2 <= rise(round.unharmed, round.rig, part) <= 2

  every_level_can_be_read(round.request.agreed)
  prove not round.request.frees(part)
  prove rise(round.unharmed, round.request.before, part) == 0

  the_unmentioned_stays_put(round.cue, round.request.agreed, round.unharmed, round.rig, part)
}

spec fn asks_to_change(round: Round, part: Part) -> Bool {
  any wish in round.cue.wishes { asks_for(wish, round.unharmed, round.request.before, part) }
}

spec fn is_round_at(session: Session, index: Size, round: Round) -> Bool {
  if index < session.finished.size {
    identical(session.finished[index], round)
  } else {
    index == session.finished.size and identical(session.current, some(round))
  }
}

// This gives every part's agreed level in every round, from the first to the one that's under way.
pub proof fn only_a_met_request_agrees_a_new_level(
  session: Session,
  index: Size,
  round: Round,
  part: Part,
) {
  require is_round_at(session, index, round)

  spec agreed = round.request.agreed.level(part)
  claim if index == 0 or is_set_afresh(round, session.finished[index - 1]) {
    agreed == loudness(round.unharmed, part)
  } else {
    previous = session.finished[index - 1]
    if previous.verdict == :accepted and asks_to_change(previous, part) {
      agreed == loudness(previous.rig, part)
    } else {
      agreed == previous.request.agreed.level(part)
    }
  }
}

pub proof fn no_mix_drifts_however_many_requests_go_by(round: Round, part: Part) {
  require round.verdict == :accepted and not asks_to_change(round, part)

  spec request = round.request
  spec is_under_repair =
    round.cue.wishes.has(:as_it_was) and rise(round.unharmed, request.before, part) != 0
  claim -2 <= drift(request.agreed, round.rig, part) <= 2
  claim is_under_repair or -2 <= rise(request.before, round.rig, part) <= 2

  every_level_can_be_read(request.agreed)
  if is_under_repair {
    a_spoiled_part_is_put_back(round.cue, request.agreed, round.unharmed, round.rig, part)
  } else {
    the_unmentioned_stays_put(round.cue, request.agreed, round.unharmed, round.rig, part)
  }
}
