import ../rules/setups { working_rig }

test "each kind of bang says who got it, and why" {
  cases: List<(List<Change>, Change, Text)> = [
    (
      [],
      :phantom(1, false),
      "the audience, Mara and Theo! You switched 48V off with channel 2 open.",
    ),
    (
      [:fader(3, -40)],
      :plug_source(:drums, none),
      "Theo and Dev! You unplugged the drums with channel 4 open.",
    ),
    (
      [],
      :plug_source(:drums, 1),
      "the audience, Mara, Theo and Dev! You replugged the drums with channels 2 and 4 open.",
    ),
    (
      [],
      :plug_source(:drums, 4),
      "the audience, Theo and Dev! You replugged the drums with channel 4 open.",
    ),
    (
      [:plug_speaker(:audience, none)],
      :plug_speaker(:audience, :main),
      "the audience! You plugged in the hall speakers with the power on.",
    ),
    (
      [],
      :plug_speaker(:drummer, :aux1),
      "Mara and Dev! You replugged Dev’s wedge and pushed out Mara’s wedge with the power on.",
    ),
    (
      [:power(:singer, false)],
      :plug_speaker(:singer, :aux3),
      "Dev! You pushed out Dev’s wedge with the power on.",
    ),
  ]

  (earlier, change, words) = each(cases)
  expect describe_bang(working_rig().after(earlier), change) == "Bang for {words}"
}

test "a bang is put down to just the channels that were open, or the speakers that were on" {
  cases: List<(List<Change>, Change, Text)> = [
    ([:fader(3, -40)], :plug_source(:drums, 4), "Theo’s wedge and Dev’s wedge. Muting channel 4"),
    (
      [:master_mute(:main, true)],
      :plug_source(:drums, 1),
      "Mara’s wedge, Theo’s wedge and Dev’s wedge. Muting channels 2 and 4",
    ),
    ([], :plug_speaker(:singer, :aux3), "Mara’s wedge and Dev’s wedge. Switching off both"),
    (
      [:power(:singer, false)],
      :plug_speaker(:singer, :aux3),
      "Dev’s wedge. Switching off Dev’s wedge",
    ),
  ]

  (earlier, change, words) = each(cases)
  expect review_bang(working_rig().after(earlier), change)
    == "Bang in {words} first would have prevented it."
}
