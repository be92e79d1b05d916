// The harm that no answer and no skip can do to a later request.
import ./band { Part }
import ./cue_claims { mentions, rise }
import ./model_answer { model_answer }
import ./request { Trouble }
import ./round { Round }
import ./session { Session }

pub proof fn no_request_is_spoiled_by_an_earlier_one(session: Session, round: Round) {
  require every cue in session.cues { cue.is_fair_afresh() }
  require identical(session.current, some(round))

  spec request = round.request
  claim every symptom in round.cue.symptoms { symptom.shows(round.unharmed, request.before) }
  claim not request.is_met(request.before)
  claim request.is_met(request.before.after(model_answer(request)))
}

// The tolerance starts after the mishaps, but a listener remembers their mix from before them.
pub proof fn no_mishap_gets_past_the_tolerance(session: Session, round: Round, part: Part) {
  require every cue in session.cues { cue.is_fair_afresh() }
  require identical(session.current, some(round)) and round.verdict == :accepted
  require every wish in round.cue.wishes {
    not mentions(wish, round.unharmed, round.request.before, part)
  }

  claim -2 <= rise(round.unharmed, round.rig, part) <= 2

  spec change = Trouble { fault: :change, source: part.source, listener: part.listener }
  prove not round.request.has_trouble(round.rig, change)
}
