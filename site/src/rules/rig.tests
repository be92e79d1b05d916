test "a cable that's moved leaves its old socket empty" {
  rig = Rig {}.after([:plug_source(:voice, 0), :plug_source(:voice, 4)])
  expect rig.source_in(0) is none
  expect rig.source_in(4) == :voice
}

test "plugging into a full socket pulls out only the cable that was there" {
  rig = Rig {}.after([
    :plug_speaker(:audience, :main),
    :plug_speaker(:singer, :aux1),
    :plug_speaker(:drummer, :aux1),
  ])

  expect Listener.all.map(listener => rig.bus_of(listener)) == [:main, none, none, :aux1]
}

test "making a change twice is the same as making it once" (changes: List<Change>, last: Change) {
  rig = Rig {}.after(changes)
  expect rig.after([last, last]) == rig.after([last])
}
