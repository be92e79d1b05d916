import ../rules/setups { working_rig }

test "a listener is played their own mix, with no faults added" {
  balance = balance_for(working_rig(), :singer)
  expect balance.tracks.map(volumes => volumes.volume.to_fixed(2))
    == ["0.50", "0.25", "0.35", "0.00"]
  expect balance.tracks.all(volumes => volumes.drive == 1.0)
    and balance.hiss == 0.0
    and balance.howl == 0.0
}

test "a fader changes a clipped input's volume, and not how hard it's clipped" {
  hot = working_rig().changed(:gain(2, 39))
  expect balance_for(hot.changed(:fader(2, -12)), :audience).tracks[2]
    == Volumes { drive: 10.0, volume: 1.0 }
  expect balance_for(hot.changed(:fader(2, -32)), :audience).tracks[2]
    == Volumes { drive: 10.0, volume: 0.1 }
}

test "hiss is heard only in the mix that has it" {
  rig = working_rig().after([:gain(1, 16), :fader(1, 9)])
  expect balance_for(rig, :audience).hiss > 0.0 and balance_for(rig, :singer).hiss == 0.0
}

test "everyone hears Mara's wedge ring, and then howl" {
  expect balance_for(working_rig().changed(:send(0, :aux1, 2)), :drummer).howl == 0.05
  expect balance_for(working_rig().changed(:send(0, :aux1, 3)), :drummer).howl == 0.5
}

test "a bang thumps only for those who got it" {
  expect Listener.all.map(it => thump_for([:singer, :drummer], it)) == [none, 0.8, none, 0.8]
}
