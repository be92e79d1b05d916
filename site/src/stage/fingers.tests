// Several fingers on the stage at once.
import random
import test_tabs { BrowserTab, css, open_blank_tab }

with test_tabs

fn open_on_a_tablet() -> BrowserTab {
  tab = open_blank_tab()
  tab.add_touch_screen()
  tab.visit("/")
  tab.resize(1024, 768)
  tab.click("More me")
  tab
}

fn inputs(tab: BrowserTab) -> Text { tab.texts(css(".inputs .tape")).join(" ") }
fn has_banged(tab: BrowserTab) -> Bool { tab.count(css(".bang, .toast")) > 0 }

test "two fingers that rest on two plugs move no cable" {
  set_time_limit(2m)
  tab = open_on_a_tablet()
  tab.finger_down("Socket 1: Voice", 20, 20, finger: 1)
  tab.finger_down(each("Socket 4: Drums", "Drums cable"), 20, 10, finger: 2)
  tab.finger_move("Socket 1: Voice", 21, 20, finger: 1)
  for finger in each([1, 2], [2, 1]) { tab.finger_up(finger: finger) }
  expect inputs(tab) == "Voice Guitar Keys Drums empty"
  expect not has_banged(tab) and tab.is_disabled("Undo")
}

test "a finger drags its own plug, though a second comes to rest on another" {
  set_time_limit(2m)
  tab = open_on_a_tablet()
  tab.click("Channel 4 mute")
  tab.focus("Socket 4: Drums")
  tab.finger_down("Socket 4: Drums", 20, 20, finger: 1)
  tab.finger_down("Socket 1: Voice", 20, 20, finger: 2)
  tab.finger_move("Socket 5: empty", 20, 20, finger: 1)
  for finger in each([1, 2], [2, 1]) { tab.finger_up(finger: finger) }
  expect inputs(tab) == "Voice Guitar Keys empty Drums" and not has_banged(tab)
}

test "a finger that's left on a plug keeps others off until it lifts, or the touch is canceled" {
  set_time_limit(2m)
  tab = open_on_a_tablet()
  tab.finger_down("Socket 1: Voice", 20, 20, finger: 1)
  tab.finger_down("Socket 2: Guitar", 20, 20, finger: 2)
  tab.finger_up(finger: 1)
  drag_drums_to_spare(tab)
  expect inputs(tab) == "Voice Guitar Keys Drums empty"
  if each(true, false) { tab.finger_up(finger: 2) } else { tab.cancel_touch() }
  drag_drums_to_spare(tab)
  expect inputs(tab) == "Voice Guitar Keys empty Drums"
}

test "a finger that was on the scenery first doesn't drop the cable that another is dragging" {
  set_time_limit(2m)
  tab = open_on_a_tablet()
  tab.finger_down(css(".stage"), 20, 20, finger: 1)
  tab.finger_down("Socket 4: Drums", 20, 20, finger: 2)
  tab.finger_move("Socket 5: empty", 20, 20, finger: 2)
  tab.finger_move(css(".stage"), 20, 120, finger: 1)
  for finger in [1, 2] { tab.finger_up(finger: finger) }
  expect inputs(tab) == "Voice Guitar Keys empty Drums"
}

test "a finger that's on a plug when the lesson changes doesn't lock the stage" {
  set_time_limit(2m)
  tab = open_on_a_tablet()
  tab.finger_down("Socket 1: Voice", 20, 20, finger: 1)
  tab.press_in("Debrief", "enter")
  tab.finger_up(finger: 1)
  tab.click("Free play")
  drag_drums_to_spare(tab)
  expect inputs(tab) == "Voice Guitar Keys empty Drums"
}

fn drag_drums_to_spare(tab: BrowserTab) {
  tab.focus("Socket 4: Drums")
  tab.finger_down("Socket 4: Drums", 20, 20, finger: 3)
  tab.finger_move("Socket 5: empty", 20, 20, finger: 3)
  tab.finger_up(finger: 3)
}

// These targets don't change their names as the cables move.
table Spot     | target: Text {
  voice_plug   | `.socket[aria-label^="Socket 1:"]`
  drums_plug   | `.socket[aria-label^="Socket 4:"]`
  spare_socket | `.socket[aria-label^="Socket 5:"]`
  keys_tag     | `.tag[aria-label="Keys cable"]`
  drums_tag    | `.tag[aria-label="Drums cable"]`
  scenery      | ".stage"
}

// The first finger is the one that drags.
type OtherFinger = Int where 2 <= it <= 3

// A touch puts a finger down, or slides one that's down already. The browser makes no click of a
// second finger's tap, so the mouse stands in for one that does.
type Meddling = touch(OtherFinger, Spot) | lift(OtherFinger) | click(Spot) | click_prompt(Bool)

// Where every cable is plugged in or drawn, and which is in the hand.
fn cables(tab: BrowserTab) -> List<Text> {
  [inputs(tab)]
    + tab.texts(css(".prompt span"))
    + tab.bounding_boxes(css(".stage circle.plug")).map(box => "{box.x} {box.y}")
}

fn meddle(tab: BrowserTab, steps: [Meddling], edit down: Set<OtherFinger>) {
  left_alone = cables(tab)
  for step in steps {
    match step {
      :touch(finger, spot) if down.has(finger) =>
        tab.finger_move(css(spot.target), 12, 12, finger: finger)
      :touch(finger, spot) => {
        tab.finger_down(css(spot.target), 12, 12, finger: finger)
        down.add(finger)
      }
      :lift(finger) => if down.swap_remove(finger) { tab.finger_up(finger: finger) }
      :click(spot) => {
        tab.point_at(css(spot.target), 12, 12)
        tab.pointer_down()
        tab.pointer_up()
      }
      :click_prompt(unplugs) => if tab.count(css(".prompt")) > 0 {
        tab.click(if unplugs { "Unplug" } else { "Cancel" })
      }
    }

    expect cables(tab) == left_alone
  }
}

type Drag = plug_to_socket | tag_to_socket | plug_to_nowhere | tag_to_nowhere

table outcome(drag: Drag) -> (Spot, Spot, Str) {
  :plug_to_socket  => (:drums_plug, :spare_socket, "Voice Guitar Keys empty Drums")
  :tag_to_socket   => (:keys_tag, :voice_plug, "Keys Guitar empty Drums empty")
  :plug_to_nowhere => (:voice_plug, :scenery, "empty Guitar Keys Drums empty")
  :tag_to_nowhere  => (:drums_tag, :scenery, "Voice Guitar Keys Drums empty")
}

fn every_meddling(seed: Int) -> List<Meddling> {
  var steps: List<Meddling> = [:click_prompt(true), :click_prompt(false)]
  for spot in Spot.all { steps.push(:click(spot)) }
  for finger in 2..=3 {
    for spot in Spot.all { steps.push(:touch(finger, spot)) }
    for _ in 0..3 { steps.push(:lift(finger)) }
  }

  var generator = random.new(u32(seed))
  generator.shuffle(edit steps)
  steps
}

// Opening a page takes far longer than a step, so there are a few long runs and not many short
// ones.
test "whatever other fingers do meanwhile, a drag does just what it would have done alone" {
  set_time_limit(3m)
  (drag, shuffle) = (each(Drag.all), each(0..2))
  seed = Int(drag) * 4 + shuffle * 2
  (from, to, patched) = outcome(drag)
  tab = open_on_a_tablet()

  // With the whole stage in view, no step scrolls it under the first finger.
  tab.resize(1024, 1100)
  var down = Set<OtherFinger>()
  tab.finger_down(css(from.target), 12, 12)
  meddle(tab, every_meddling(seed), edit down)
  tab.finger_move(css(to.target), 12, 12)
  expect tab.count(css(".prompt")) == 1
  meddle(tab, every_meddling(seed + 1), edit down)
  tab.finger_up()
  expect inputs(tab) == patched

  // Those that came later picked nothing up, so they have nothing to drag or to drop.
  for finger in down {
    tab.finger_move(css(Spot.spare_socket.target), 12, 12, finger: finger)
    tab.finger_up(finger: finger)
  }

  expect inputs(tab) == patched and tab.count(css(".prompt")) == 0
}
