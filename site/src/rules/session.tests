import ./rig { Change }
import ./setups { working_rig }
import ../testing/answers { answer, meet }
import ./band { Part }

// The keys get muted, and then Dev wants more voice.
fn two_requests() -> Session {
  blank = Cue { asker: :drummer, words: "", wishes: [], hint: "", moral: "" }
  repair = Cue { ..blank, wishes: [:as_it_was], mishaps: [:muted(:keys)] }
  Session([repair, Cue { ..blank, wishes: [:more(Part(:voice, :drummer))] }], working_rig())
}

fn stars(session: Session) -> List<Star> { Star.all.filter(star => session.has_earned(star)) }

test "a clean run earns every star" {
  var session = two_requests()
  meet(edit session, [:mute(2, false)])
  expect stars(session) == []
  meet(edit session, [:send(0, :aux3, -6)])
  expect session.current is none and session.met_count() == 2 and session.star_count() == 3
}

test "asking too soon costs a star" {
  var session = two_requests()
  session.ask()
  meet(edit session, [:mute(2, false)])
  meet(edit session, [:send(0, :aux3, -6)])
  expect stars(session) == [:complete, :gentle]
}

test "the second star goes by a request's first asking alone" (is_muted_at_each: List<Bool>) {
  var session = two_requests()
  for is_muted in is_muted_at_each {
    session.act(if is_muted { :reset } else { :change(:mute(2, false)) })
    session.ask()
  }

  meet(edit session, [:mute(2, false)])
  meet(edit session, [:send(0, :aux3, -6)])
  expect session.has_earned(:first_time) == (is_muted_at_each.first() != true)
}

test "feedback or distortion on the way costs a star" {
  howl: List<Change> = [:send(0, :aux1, 3), :send(0, :aux1, -6)]
  fuzz: List<Change> = [:gain(2, 29), :gain(2, 16)]
  var session = two_requests()
  meet(edit session, [:mute(2, false)])
  meet(edit session, each(howl, fuzz) + [:send(0, :aux3, -6)])
  expect stars(session) == [:complete, :first_time]
}

test "a bang doesn't stop a request, and costs the third star whatever comes after" (
  acts: List<Act>,
) {
  var session = two_requests()
  session.act(:change(:phantom(0, true)))
  for act in acts { session.act(act) }
  session.act(:reset)
  meet(edit session, [:mute(2, false)])
  meet(edit session, [:send(0, :aux3, -6)])
  expect stars(session) == [:complete, :first_time]
  expect session.finished[0].history.moves[0].banged == [:audience, :singer, :keyboardist, :drummer]
}

test "Undo wins back no star, whether it went on a bang, a howl, distortion or a refusal" {
  cases: List<(Change, Star)> = [
    (:phantom(0, true), :gentle),
    (:send(0, :aux1, 3), :gentle),
    (:gain(2, 29), :gentle),
    (:mute(3, true), :first_time),
  ]

  (slip, lost) = each(cases)
  var session = two_requests()
  meet(edit session, [:mute(2, false)])
  session.act(:change(slip))
  if lost == :first_time { session.ask() }
  session.undo()
  meet(edit session, [:send(0, :aux3, -6)])
  expect stars(session) == Star.all.filter(star => star != lost)
}

test "Undo costs no star, even where it moves a plug on an open channel" {
  var session = two_requests()
  session.act(:change(:mute(3, true)))
  session.act(:change(:plug_source(:drums, none)))
  session.act(:reset)
  for _ in 0..3 { session.undo() }
  meet(edit session, [:mute(2, false)])
  meet(edit session, [:send(0, :aux3, -6)])
  expect session.star_count() == 3
}

test "Undo reaches neither a mishap, nor an earlier request, nor a session that's over" {
  var session = two_requests()
  for changes in [[Change.mute(2, false)], [:send(0, :aux3, -6)], [:mute(0, true)]] {
    rounds = session.rounds()
    session.undo()
    expect session.rounds() == rounds
    answer(edit session, changes)
    session.move_on()
  }
}

test "the next request starts from the rig that was accepted" {
  var session = two_requests()
  meet(edit session, [:mute(2, false), :fader(0, -3)])
  expect session.current?.rig == working_rig().changed(:fader(0, -3))
}

test "a skipped request is undone, and earns nothing" {
  var session = two_requests()
  session.act(:change(:gain(0, 60)))
  session.move_on()
  expect session.current?.rig == working_rig()
  meet(edit session, [:send(0, :aux3, -6)])
  expect session.met_count() == 1 and stars(session) == []
}

test "nothing changes a session that's over" (change: Change) {
  var session = two_requests()
  session.move_on()
  session.move_on()
  rounds = session.rounds()
  answer(edit session, [change])
  session.move_on()
  expect session.rounds() == rounds
}
