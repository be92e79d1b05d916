import ./rig { Change }
import ./setups { working_rig }

fn levels(rig: Rig, part: Part) -> List<Int?> {
  Stage.all.map(stage => probe(rig, part, stage)?.level)
}

test "the main mix goes through the fader, and a pre-fader send goes round it" {
  rig = working_rig().after([:master_fader(:main, 2), :master_fader(:aux3, -1)])
  expect levels(rig, Part(:voice, :audience)) == [-40, -40, 0, 0, -4, -4, -4, -2, -2]
  expect levels(rig, Part(:voice, :drummer)) == [-40, -40, 0, 0, 0, -12, -12, -13, -13]
}

test "a post-fader send goes through both" {
  rig = working_rig().after([:post_fader(:aux3, true)])
  expect levels(rig, Part(:voice, :drummer)) == [-40, -40, 0, 0, -4, -16, -16, -16, -16]
}

test "each gap is named, and the signal gets just as far as its stage" {
  cases: List<(Change, Listener, Gap)> = [
    (:plug_source(:guitar, none), :audience, :unplugged),
    (:plug_source(:guitar, 4), :audience, :broken_line),
    (:phantom(1, false), :audience, :no_phantom),
    (:mute(1, true), :singer, :muted),
    (:fader(1, off), :audience, :fader_down),
    (:main_switch(1, false), :audience, :not_in_main),
    (:send(1, :aux1, off), :singer, :send_down),
    (:master_mute(:aux1, true), :singer, :master_muted),
    (:master_fader(:main, off), :audience, :master_down),
    (:power(:singer, false), :singer, :speaker_off),
  ]

  for (change, listener, gap) in cases {
    rig = Rig { ..working_rig(), broken_line: 4 }.after([change])
    expect first_gap(rig, Part(:guitar, listener)) == gap
    expect levels(rig, Part(:guitar, listener)).find(none) == Int(gap.stage)
  }
}

test "of two gaps, the one nearer the source is named" {
  rig = working_rig().after([:plug_speaker(:singer, none)])
  expect first_gap(rig, Part(:voice, :singer)) == :speaker_unplugged
  expect first_gap(rig.after([:mute(0, true)]), Part(:voice, :singer)) == :muted
}

test "a speaker plays the mix that it's plugged into" {
  rig = working_rig().after([:plug_speaker(:drummer, :aux1)])
  expect Source.all.map(source => loudness(rig, Part(source, :drummer))) == [-6, -12, -9, inaudible]
}

test "a low fader makes a clipped input quieter, and no cleaner" {
  rig = working_rig().after([:gain(2, 35), :fader(2, -30)])
  expect arrival(rig, Part(:keys, :audience)) is some(Signal { level: -18, distortion: 7, .. })
  expect input_meter(rig, :keys) == Reading { level: 12, is_clipping: true }
}

test "two signals that each fit can overload a mix together, which distorts all that's in it" {
  rig = working_rig()
    .after([:gain(2, 18), :fader(2, 10), :gain(3, 28), :fader(3, 10), :master_fader(:main, -20)])

  expect arrival(rig, Part(:voice, :audience)) is some(Signal { level: -27, distortion: 3, .. })
  expect output_meter(rig, :main) == Reading { level: -8, is_clipping: true }
}

test "a master can clip a clean mix" {
  rig = working_rig().after([:fader(2, 8), :master_fader(:main, 10)])
  expect probe(rig, Part(:keys, :audience), :mix)?.distortion == 0
  expect arrival(rig, Part(:keys, :audience)) is some(Signal { level: 12, distortion: 6, .. })
}

test "a high fader lifts the hiss along with a weak input" {
  rig = working_rig().after([:gain(1, 16), :fader(1, 9)])
  expect arrival(rig, Part(:guitar, :audience)) == Signal { level: -9, hiss: -36 }
}

test "a bus's meter adds up its signals, and is dark without any" {
  expect output_meter(working_rig(), :main) == Reading { level: -1, is_clipping: false }
  expect output_meter(Rig {}, :main) is none
}
