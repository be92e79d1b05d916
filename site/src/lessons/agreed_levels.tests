// What one request leaves agreed, and how that limits the next.
import ../testing/answers { answer, into_hall, keys_peaking_at, meet, round_after }
import ./lesson { Lesson }
import ../rules/band { Part }

test "Dev can't lose the voice that he was given, 2 dB at a time" {
  volume = each(-13..=-5)
  round =
    round_after(:more_me, [[:send(0, :aux3, -8)], [:send(2, :aux1, -14), :send(0, :aux3, -10)]])
  expect round.request.wanted_range(round.rig, Part(:voice, :drummer)) == (-10, -8)
  expect round.request.is_met(round.rig.after([:fader(1, -4), :send(0, :aux3, volume)]))
    == (-10 <= volume <= -8)
}

test "a repair has to come back near the agreed level too" {
  volume = each(-12..=-5)
  round = round_after(:lost_signals, [[:mute(2, false), :fader(3, -8)]])
  expect round.request.wanted_range(round.rig, Part(:drums, :audience)) == (-10, -8)
  expect round.request.is_met(round.rig.after([:main_switch(3, true), :fader(3, volume)]))
    == (-10 <= volume <= -8)
}

test "a repair agrees nothing new, and nor does a wish about a gain" {
  round =
    round_after(each(Lesson.lost_signals, :fuzz_and_hiss), [keys_peaking_at(0) + [:fader(2, -6)]])
  expect round.request.agreed.level(Part(:keys, :audience)) == -8
}

test "a skip agrees nothing new, even if the request had been accepted" {
  var session = Lesson.more_me.start(0)
  answer(edit session, [:send(0, :aux3, -8)])
  session.act(:change(:send(0, :aux3, -7)))
  session.move_on()
  expect session.current?.request.agreed.level(Part(:voice, :drummer)) == -12
}

test "a desk that's set up afresh is agreed afresh" {
  var session = Lesson.feedback.start(0)
  session.move_on()
  meet(edit session, [:send(2, :aux1, -20)])
  expect session.current?.request.agreed.level(Part(:keys, :singer)) == -20
  session.move_on()
  expect session.was_set_afresh()
    and session.current?.request.agreed.level(Part(:keys, :singer)) == -9
}

test "just under the voice is 2 to 8 dB under it, as it's heard at that moment" {
  (agreed, voice) = each((-8, -10), (0, 0))
  round = round_after(:first_sound, [
    [:plug_source(:voice, 0), :gain(0, 40)],
    [
      :plug_speaker(:audience, :main),
      :power(:audience, true),
      :main_switch(0, true),
      :fader(0, agreed),
    ],
    [:plug_speaker(:singer, :aux1), :power(:singer, true), :send(0, :aux1, -6)],
  ])

  rig = round.rig.after(into_hall(:guitar) + [:fader(0, voice)])
  expect round.request.wanted_range(rig, Part(:guitar, :audience)) == (voice - 8, voice - 2)
  for guitar in -20..=2 {
    expect round.request.is_met(rig.changed(:fader(1, guitar))) == (2 <= voice - guitar <= 8)
  }
}
