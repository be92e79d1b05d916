import ./faults { distorts, hisses }
import ./path { Gap, first_gap, loudness }
import ./setups { working_rig }

fn mixes(rig: Rig) -> List<List<Int>> {
  Listener.all.map(listener => Source.all.map(source => loudness(rig, Part(source, listener))))
}

test "a mishap finds its source and its speaker after they've been moved" {
  moved = working_rig().after([
    :plug_source(:guitar, 2),
    :phantom(2, true),
    :plug_speaker(:singer, :aux3),
  ])

  cases: List<(Mishap, Listener, Gap)> = [
    (:cable_pulled(:guitar), :singer, :unplugged),
    (:line_broken(:guitar), :singer, :broken_line),
    (:phantom_off(:guitar), :singer, :no_phantom),
    (:muted(:guitar), :singer, :muted),
    (:fader_moved(:guitar, off), :audience, :fader_down),
    (:out_of_main(:guitar), :audience, :not_in_main),
    (:send_moved(Part(:guitar, :singer), off), :singer, :send_down),
    (:master_moved(:singer, off), :singer, :master_down),
    (:master_muted(:singer), :singer, :master_muted),
    (:speaker_pulled(:singer), :singer, :speaker_unplugged),
    (:speaker_off(:singer), :singer, :speaker_off),
  ]

  for (mishap, listener, gap) in cases {
    expect first_gap(moved, Part(:guitar, listener)) is none
    expect first_gap(mishap.strike(moved), Part(:guitar, listener)) == gap
  }
}

test "a hidden gain leaves every level as it was, but distorts or hisses" {
  hot = Mishap.gain_hidden(:keys, 19).strike(working_rig())
  weak = Mishap.gain_hidden(:guitar, -18).strike(working_rig())
  expect mixes(hot) == mixes(working_rig()) and distorts(hot, Part(:keys, :audience))
  expect mixes(weak) == mixes(working_rig()) and hisses(weak, Part(:guitar, :audience))
}

test "a mix that's made post-fader sounds the same until a fader moves" {
  rig = Mishap.made_post_fader(:drummer).strike(working_rig())
  expect mixes(rig) == mixes(working_rig())
  expect loudness(rig.changed(:fader(2, -3)), Part(:keys, :drummer)) == -6
}

test "a send that's turned up moves alone, stops at the end of its travel, and never goes down" {
  level = each(-20..=2)
  rig = working_rig().changed(:master_fader(:aux2, -10))
  expect Mishap.turned_up(Part(:keys, :keyboardist), i8(level)).strike(rig)
    == rig.changed(:send(2, :aux2, (level + 10).clamp(-5, 10)))
}

test "so does a master" {
  level = each(-8..=8)
  expect Mishap.master_turned_up(Part(:keys, :keyboardist), i8(level)).strike(working_rig())
    == working_rig().changed(:master_fader(:aux2, (level + 5).clamp(0, 10)))
}

test "swapped speakers each get the other's output" {
  rig = Mishap.speakers_swapped(:singer, :drummer).strike(working_rig())
  expect rig.bus_of(:singer) == :aux3 and rig.bus_of(:drummer) == :aux1
}

test "a mishap does nothing to a rig that has nothing plugged in" (mishap: Mishap) {
  expect mishap.strike(Rig {}) == Rig {}
}
