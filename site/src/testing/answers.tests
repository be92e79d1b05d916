// The requests, and the ways of answering them, that the tests of the rules and the lessons share.
import ../lessons/lesson { Lesson }
import ../lessons/mending
import ../rules/band { Source }
import ../rules/cue { Cue }
import ../rules/desk { Aux, Channel, Strip, Volume }
import ../rules/request { Fault }
import ../rules/rig { Change }
import ../rules/round { Round }
import ../rules/session { Session }

pub fn every_cue() -> List<Cue> {
  Lesson.all.filter(lesson => lesson.has_stars).flat_map(lesson => lesson.start(0).cues)
    + mending.gremlins()
}

pub fn round_of(session: Session) -> Round { session.current else panic("the lesson is over") }

// Makes these changes, and asks.
pub fn answer(edit session: Session, changes: [Change]) {
  for change in changes { session.act(:change(change)) }
  session.ask()
}

// Gives an answer, expects it to be accepted, and moves on.
pub fn meet(edit session: Session, changes: [Change]) {
  answer(edit session, changes)
  expect session.current?.verdict == :accepted
  session.move_on()
}

// A lesson whose first requests have been met with these answers.
pub fn session_after(lesson: Lesson, answers: [List<Change>]) -> Session {
  var session = lesson.start(0)
  for changes in answers { meet(edit session, changes) }
  session
}

// The request that follows these answers.
pub fn round_after(lesson: Lesson, answers: [List<Change>]) -> Round {
  round_of(session_after(lesson, answers))
}

pub fn opening_faults(round: Round) -> List<Fault> {
  troubles = round.request.troubles(round.request.before)
  Fault.all.filter(fault => troubles.any(trouble => trouble.fault == fault))
}

pub fn set_strip(channel: Channel, strip: Strip) -> List<Change> {
  controls: List<Change> = [
    :phantom(channel, strip.has_phantom),
    :gain(channel, strip.gain),
    :mute(channel, strip.is_muted),
    :fader(channel, strip.fader),
    :main_switch(channel, strip.is_in_main),
  ]

  controls + Aux.all.map(aux => Change.send(channel, aux, strip.send(aux)))
}

// A source peaks at `peak` on its usual channel's meter, and the audience hears it at `level`.
pub fn into_hall(source: Source, peak: Int = 0, level: Int = -10) -> List<Change> {
  channel: Channel = Int(source)
  [
    :plug_source(source, channel),
    :phantom(channel, source == :guitar),
    :gain(channel, peak - source.level),
    :main_switch(channel, true),
    :fader(channel, level - peak),
    :plug_speaker(:audience, :main),
    :power(:audience, true),
  ]
}

// The keys peak at this level on their meter, and everyone hears them as on the working rig.
pub fn keys_peaking_at(peak: Int) -> List<Change> {
  sends: [Volume; 3] = [-9 - peak, -5 - peak, -11 - peak]
  set_strip(2, Strip { gain: 16 + peak, fader: -8 - peak, sends, is_in_main: true })
}

// The quiet answer to Feedback's last request.
pub const wedges_swapped_back: List<Change> = [
  :power(:singer, false),
  :power(:drummer, false),
  :plug_speaker(:singer, :aux1),
  :plug_speaker(:drummer, :aux3),
  :power(:singer, true),
  :power(:drummer, true),
]
