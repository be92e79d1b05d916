import ../rules/setups { working_rig }

test "each kind of bang says who got it, and why" {
  cases: List<(List<Change>, Change, Text)> = [
    (
      [],
      :phantom(1, false),
      "the audience, Mara and Theo! You switched 48V off with channel 2 open.",
    ),
    (
      [:fader(3, -40)],
      :plug_source(:drums, none),
      "Theo and Dev! You unplugged the drums with channel 4 open.",
    ),
    (
      [],
      :plug_source(:drums, 1),
      "the audience, Mara, Theo and Dev! You replugged the drums with channels 2 and 4 open.",
    ),
    (
      [],
      :plug_source(:drums, 4),
      "the audience, Theo and Dev! You replugged the drums with channel 4 open.",
    ),
    (
      [:plug_speaker(:audience, none)],
      :plug_speaker(:audience, :main),
      "the audience! You plugged in the hall speakers with the power on.",
    ),
    (
      [],
      :plug_speaker(:drummer, :aux1),
      "Mara and Dev! You replugged Dev’s wedge and pushed out Mara’s wedge with the power on.",
    ),
    (
      [:power(:singer, false)],
      :plug_speaker(:singer, :aux3),
      "Dev! You pushed out Dev’s wedge with the power on.",
    ),
  ]

  (earlier, change, words) = each(cases)
  expect describe_bang(working_rig().after(earlier), change) == "Bang for {words}"
}
