import ./rig { Change }
import ./setups { working_rig }

// Dev has the voice at -12 dB, and asks for more.
fn is_met_by(changes: [Change]) -> Bool {
  before = working_rig()
  goal = Goal.level(Part(:voice, :drummer), -8, -4)
  Request { before, agreed: Agreement(before), goals: [goal] }.is_met(before.after(changes))
}

test "Dev's send meets his request, within the range that he asked for" {
  volume = each(-12..=0)
  expect is_met_by([:send(0, :aux3, volume)]) == (-8 <= volume <= -4)
}

test "the gain doesn't, though it gives Dev his voice" { expect not is_met_by([:gain(0, 45)]) }

test "another mix may move by 2 dB either way, and no more" {
  step = each(-4..=4)
  expect is_met_by([:send(0, :aux3, -6), :fader(2, -8 + step)]) == (-2 <= step <= 2)
}

test "a voice is on top only while what's under it can still be heard" {
  goal = Goal.on_top(Part(:voice, :singer), :keys)
  volume = each(-40, -25, -24, -12, -11)
  expect goal.is_reached(working_rig().changed(:send(2, :aux1, volume))) == [-24, -12].has(volume)
}

test "silence isn't just under a voice that can hardly be heard" {
  volume = each(-39, -40)
  rig = working_rig().after([:fader(0, -36), :fader(1, volume)])
  expect Goal.just_under(Part(:guitar, :audience), :voice).is_reached(rig) == (volume == -39)
}

test "an input is good from -6 to +6 dB" {
  gain = each(33, 34, 46, 47)
  rig = working_rig().changed(:gain(0, gain))
  expect Goal.good_input(:voice).is_reached(rig) == [34, 46].has(gain)
}
