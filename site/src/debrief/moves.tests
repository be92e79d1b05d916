import ../rules/setups { working_rig }

test "each kind of move is put into words" {
  cases: List<(Change, Text)> = [
    (:plug_source(:keys, 4), "Keys plugged into 5"),
    (:plug_source(:keys, none), "Keys unplugged"),
    (:phantom(1, false), "Guitar 48V off"),
    (:gain(4, 12), "Channel 5 gain 0 → +12"),
    (:mute(3, true), "Drums mute on"),
    (:fader(2, -40), "Keys fader −8 → off"),
    (:send(1, :aux2, 1), "Guitar Aux 2 send −14 → +1"),
    (:main_switch(0, false), "Voice Main button off"),
    (:post_fader(:aux3, true), "Aux 3 Post on"),
    (:master_fader(:main, -3), "Main master 0 → −3"),
    (:master_mute(:aux1, true), "Aux 1 mute on"),
    (:plug_speaker(:drummer, :aux2), "Plugged Dev’s wedge into Aux 2"),
    (:plug_speaker(:singer, none), "Unplugged Mara’s wedge"),
    (:power(:audience, false), "Switched the hall speakers off"),
  ]

  for (change, words) in cases { expect describe_change(change, working_rig()) == words }
}
