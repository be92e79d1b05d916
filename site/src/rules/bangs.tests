import ./setups { working_rig }

const everyone: List<Listener> = [:audience, :singer, :keyboardist, :drummer]

fn bangs_after(earlier: [Change], change: Change) -> List<Listener> {
  bangs(working_rig().after(earlier), change)
}

test "a plug bangs wherever its channel is open, however quietly" {
  unplug = Change.plug_source(:drums, none)
  expect bangs_after([:fader(3, off)], unplug) == [:keyboardist, :drummer]
  expect bangs_after([:fader(3, off), :post_fader(:aux3, true)], unplug) == [:keyboardist]
  expect bangs_after([:gain(3, 0), :fader(3, -39)], unplug) == [:audience, :keyboardist, :drummer]
  expect bangs_after([:mute(3, true)], unplug) == []
}

test "moving a plug counts for both sockets" {
  move = Change.plug_source(:drums, 1)
  expect bangs_after([], move) == everyone
  expect bangs_after([:mute(1, true)], move) == [:audience, :keyboardist, :drummer]
  expect bangs_after([:mute(3, true)], move) == [:audience, :singer, :keyboardist]
}

test "48V bangs on an open channel, whether or not anything is plugged into it" {
  expect bangs_after([], :phantom(4, true)) == []
  expect bangs_after([:send(4, :aux3, -39)], :phantom(4, true)) == [:drummer]
  expect bangs_after([], :phantom(1, false)) == [:audience, :singer, :keyboardist]
}

test "on a broken line, 48V bangs and a plug doesn't" {
  rig = Rig { ..working_rig(), broken_line: 0 }
  expect bangs(rig, :plug_source(:voice, 4)) == []
  expect bangs(rig.changed(:plug_source(:voice, none)), :plug_source(:voice, 0)) == []
  expect bangs(rig, :phantom(0, true)) == everyone
}

test "a speaker that's on bangs when its plug moves or is pushed out, even on a muted output" {
  move = Change.plug_speaker(:singer, :aux3)
  expect bangs_after([:power(:singer, false)], move) == [:drummer]
  expect bangs_after([:master_mute(:aux1, true), :master_mute(:aux3, true)], move)
    == [:singer, :drummer]
  expect bangs_after([:plug_speaker(:drummer, none)], :plug_speaker(:singer, none)) == [:singer]
  expect bangs_after([:plug_speaker(:singer, none)], :plug_speaker(:singer, :aux1)) == [:singer]
}

test "a power switch doesn't bang, and nor does a cable that's put back where it was" {
  changes: List<Change> = [
    :power(:singer, false), :plug_source(:voice, 0), :plug_speaker(:singer, :aux1),
    :phantom(1, true),
  ]

  expect bangs_after([], each(changes)) == []
}
