// The harm that no answer and no skip can do to a later request.
import ./model_answer { model_answer }
import ./round { Round }
import ./session { Session }

pub proof fn no_request_is_spoiled_by_an_earlier_one(session: Session, round: Round) {
  require every cue in session.cues { cue.is_fair(cue.fresh_rig) }
  require identical(session.current, some(round))

  spec request = round.request
  claim every symptom in round.cue.symptoms { symptom.shows(round.unharmed, request.before) }
  claim not request.is_met(request.before)
  claim request.is_met(request.before.after(model_answer(request)))
}
