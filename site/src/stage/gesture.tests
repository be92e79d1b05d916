const on_spare = Point { x: 334.0, y: 364.0 }
const nowhere = Point { x: 10.0, y: 10.0 }

// Finger 1 presses the drums' plug or tag, and slides to this point.
fn dragged_to(point: Point, is_on_plug: Bool) -> Gesture {
  var gesture = Gesture()
  press = Press { lead: :source(:drums), start: Point { x: 274.0, y: 364.0 }, is_on_plug }
  for motion in [Motion.press(press), :move(point, point)] { _ = gesture.follow(1, motion) }
  gesture
}

test "a drag ends in a socket, or else pulls out just a cable that was held by its plug" {
  cases: List<(Point, Bool, Change?)> = [
    (on_spare, true, :plug_source(:drums, 4)),
    (on_spare, false, :plug_source(:drums, 4)),
    (nowhere, true, :plug_source(:drums, none)),
    (nowhere, false, none),
  ]

  (point, is_on_plug, change) = each(cases)
  var gesture = dragged_to(point, is_on_plug)
  expect gesture.follow(1, :lift) == change and gesture.held is none
}

test "the click that follows a drag picks nothing up, though the keyboard does" {
  is_by_keyboard = each(false, true)
  var gesture = dragged_to(nowhere, false)
  _ = gesture.follow(1, :lift)
  _ = gesture.click(:tag(:source(:drums)), is_by_keyboard)
  expect (gesture.held == :source(:drums)) == is_by_keyboard
}

type Meddling = motion(is_second_finger: Bool, Motion) | click(Target)

test "no other finger or mouse changes a drag that's under way" (meddlings: List<Meddling>) {
  var gesture = dragged_to(on_spare, true)
  for meddling in meddlings {
    change = match meddling {
      :motion(is_second_finger, motion) =>
        gesture.follow(if is_second_finger { 2 } else { 3 }, motion)
      :click(target) => gesture.click(target, false)
    }

    expect change is none and gesture.held == :source(:drums) and gesture.pointer == on_spare
  }

  expect gesture.follow(1, :lift) == :plug_source(:drums, 4)
}
