import ./setups { working_rig }

test "the working rig has no faults" {
  (rig, part) = (working_rig(), Part(each(Source.all), each(Listener.all)))
  expect not feeds_back(rig, part) and not rings(rig, part)
  expect not distorts(rig, part) and not hisses(rig, part)
}

test "the voice rings in Mara's wedge from 0 dB, and feeds back from +3" {
  volume = each(-2..=5)
  rig = working_rig().changed(:send(0, :aux1, volume))
  expect rings(rig, Part(:voice, :singer)) == [0, 1, 2].has(volume)
  expect feeds_back(rig, Part(:voice, :singer)) == (volume >= 3)
}

test "a mix that's safe in a far wedge feeds back in a near one" {
  rig = working_rig().changed(:send(0, :aux3, 5))
  expect not feeds_back(rig, Part(:voice, :drummer))
  expect feeds_back(rig.changed(:plug_speaker(:singer, :aux3)), Part(:voice, :singer))
}

test "gain that's lost to clipping still drives feedback" {
  rig = working_rig().after([:gain(0, 60), :send(0, :aux1, -17)])
  expect arrival(rig, Part(:voice, :singer))?.level == -5
  expect gain_before_feedback(rig, Part(:voice, :singer)) == 0
}

test "feedback needs a microphone, and a speaker that's on" {
  rig = working_rig().after([:send(0, :aux1, 10), :send(2, :aux1, 10)])
  expect not feeds_back(rig, Part(:keys, :singer))
  expect not feeds_back(rig.changed(:power(:singer, false)), Part(:voice, :singer))
}

test "distortion is traced to the first stage that clips" {
  rig = working_rig().changed(:fader(2, 10))
  expect distortion_stage(rig, Part(:keys, :audience)) is none
  expect distortion_stage(rig.changed(:master_fader(:main, 5)), Part(:keys, :audience)) == :master
  expect distortion_stage(rig.changed(:gain(2, 28)), Part(:keys, :audience)) == :mix
  expect distortion_stage(rig.changed(:gain(2, 29)), Part(:keys, :audience)) == :gain
}

test "a weak input hisses only once a later control has lifted it" {
  weak = working_rig().changed(:gain(1, 16))
  lifted = weak.changed(:fader(1, 9))
  expect not hisses(weak, Part(:guitar, :audience))
  expect hisses(lifted, Part(:guitar, :audience))
    and hiss_stage(lifted, Part(:guitar, :audience)) == :gain
}

test "a low fader under a high master picks up the mix's hiss" {
  rig = working_rig().after([:fader(1, -22), :master_fader(:main, 10)])
  expect hisses(rig, Part(:guitar, :audience)) and hiss_stage(rig, Part(:guitar, :audience)) == :mix
}
