import ./rig { Change }
import ./setups { working_rig }

test "each symptom shows after its cause, and not after a near miss" {
  cases: List<(Symptom, Change, Change)> = [
    (:lost(Part(:drums, :audience), :not_in_main), :main_switch(3, false), :mute(3, true)),
    (:distorted(Part(:keys, :singer)), :gain(2, 29), :gain(2, 28)),
    (:hissing(Part(:guitar, :keyboardist)), :send(1, :aux2, -19), :send(1, :aux2, -18)),
    (:howling(Part(:voice, :singer)), :send(0, :aux1, 3), :send(0, :aux1, 2)),
    (:louder(Part(:voice, :drummer)), :send(0, :aux3, -9), :send(0, :aux3, -10)),
    (:drowning(Part(:keys, :singer), :voice), :send(2, :aux1, -5), :send(2, :aux1, -6)),
    (:post_fader(:drummer), :post_fader(:aux3, true), :plug_speaker(:drummer, :main)),
  ]

  rig = working_rig().changed(:master_fader(:aux2, 10))
  for (symptom, cause, near_miss) in cases {
    expect symptom.shows(rig, rig.changed(cause))
    expect not symptom.shows(rig, rig.changed(near_miss))
  }
}

test "a sound that nobody could hear isn't lost" {
  rig = working_rig()
  expect not Symptom.lost(Part(:drums, :singer), :muted).shows(rig, rig.changed(:mute(3, true)))
}
