// Each lesson is played as its hints say. Gig night is played in gig.tests.
import ../rules/desk { Channel }
import ../rules/request { Fault }
import ../rules/rig { Change }
import ../rules/setups { working_rig }
import ../testing/answers {
  into_hall, opening_faults, session_after, set_strip, wedges_swapped_back,
}
import ./lesson { Lesson }

// Answers each request in turn, and returns the faults that each began with.
fn play(lesson: Lesson, answers: [List<Change>]) -> List<List<Fault>> {
  session = session_after(lesson, answers)
  expect session.current is none and session.star_count() == 3
  expect session.finished.all(round => not round.request.is_met(round.request.before))
  session.finished.map(opening_faults)
}

fn while_muted(channel: Channel, changes: List<Change>) -> List<Change> {
  [Change.mute(channel, true)] + changes + [:mute(channel, false)]
}

test "First sound can be done as its hints say" {
  _ = play(:first_sound, [
    [:plug_source(:voice, 0), :gain(0, 40)],
    [
      :plug_speaker(:audience, :main), :power(:audience, true), :main_switch(0, true),
      :fader(0, -4),
    ],
    [:plug_speaker(:singer, :aux1), :power(:singer, true), :send(0, :aux1, -6)],
    while_muted(1, into_hall(:guitar)),
    while_muted(2, into_hall(:keys)) + while_muted(3, into_hall(:drums)),
  ])
}

test "More me can be done as its hints say" {
  _ = play(:more_me, [
    [:send(0, :aux3, -6)],
    [:send(2, :aux1, -15)],
    [:fader(1, -4)],
    [:master_fader(:aux2, 5)],
    [:fader(2, -3), :send(2, :aux3, -8)],
  ])
}

test "Lost signals can be done as its hints say" {
  _ = play(:lost_signals, [
    [:mute(2, false)],
    [:main_switch(3, true)],
    while_muted(1, [:phantom(1, true)]),
    [:plug_speaker(:drummer, :aux3), :power(:drummer, true)],
    while_muted(4, [:plug_source(:voice, 4)] + set_strip(4, working_rig().strips[0])),
  ])
}

test "Fuzz and hiss has the faults that it complains of, and can be done as its hints say" {
  faults = play(:fuzz_and_hiss, [
    set_strip(2, working_rig().strips[2]),
    [:fader(1, -9), :send(1, :aux1, -12), :send(1, :aux2, -14), :gain(1, 34)],
    [:master_fader(:aux2, 0), :send(2, :aux2, -5)],
  ])

  expect faults == [[:distortion], [:hiss], [:distortion]]
}

test "Feedback howls when it says so, and can be done as its hints say" {
  faults = play(:feedback, [
    [:master_fader(:aux1, 0)],
    [:send(2, :aux1, -13)],
    [:send(0, :aux3, 5)],
    wedges_swapped_back,
  ])

  expect faults == [[:feedback, :ringing], [], [], [:feedback]]
}

test "ringing on the way costs no star" {
  _ = play(:feedback, [
    [:master_fader(:aux1, 0)],
    [:send(2, :aux1, -24), :send(0, :aux1, 2), :send(0, :aux1, -1)],
    [:send(0, :aux3, 5)],
    wedges_swapped_back,
  ])
}
