// Several fingers on the stage at once.
import test_tabs { BrowserTab, css, open_blank_tab }

with test_tabs

fn open_on_a_tablet() -> BrowserTab {
  tab = open_blank_tab()
  tab.add_touch_screen()
  tab.visit("/")
  tab.resize(1024, 768)
  tab.click("More me")
  tab
}

fn inputs(tab: BrowserTab) -> Text { tab.texts(css(".inputs .tape")).join(" ") }
fn has_banged(tab: BrowserTab) -> Bool { tab.count(css(".bang, .toast")) > 0 }

test "two fingers that rest on two plugs move no cable" {
  set_time_limit(2m)
  tab = open_on_a_tablet()
  tab.finger_down("Socket 1: Voice", 20, 20, finger: 1)
  tab.finger_down(each("Socket 4: Drums", "Drums cable"), 20, 10, finger: 2)
  tab.finger_move("Socket 1: Voice", 21, 20, finger: 1)
  for finger in each([1, 2], [2, 1]) { tab.finger_up(finger: finger) }
  expect inputs(tab) == "Voice Guitar Keys Drums empty"
  expect not has_banged(tab) and tab.is_disabled("Undo")
}

test "a finger drags its own plug, though a second comes to rest on another" {
  set_time_limit(2m)
  tab = open_on_a_tablet()
  tab.click("Channel 4 mute")
  tab.focus("Socket 4: Drums")
  tab.finger_down("Socket 4: Drums", 20, 20, finger: 1)
  tab.finger_down("Socket 1: Voice", 20, 20, finger: 2)
  tab.finger_move("Socket 5: empty", 20, 20, finger: 1)
  for finger in each([1, 2], [2, 1]) { tab.finger_up(finger: finger) }
  expect inputs(tab) == "Voice Guitar Keys empty Drums" and not has_banged(tab)
}

// These targets don't change their names as the cables move.
table Spot     | target: Text {
  voice_plug   | `.socket[aria-label^="Socket 1:"]`
  drums_plug   | `.socket[aria-label^="Socket 4:"]`
  spare_socket | `.socket[aria-label^="Socket 5:"]`
  keys_tag     | `.tag[aria-label="Keys cable"]`
  drums_tag    | `.tag[aria-label="Drums cable"]`
  scenery      | ".stage"
}

// The first finger is the one that drags.
type OtherFinger = Int where 2 <= it <= 3

// A touch puts a finger down, or slides one that's down already. The browser makes no click of a
// second finger's tap, so the mouse stands in for one that does.
type Meddling = touch(OtherFinger, Spot) | lift(OtherFinger) | click(Spot) | click_prompt(Bool)

// Where every cable is plugged in or drawn, and which is in the hand.
fn cables(tab: BrowserTab) -> List<Text> {
  [inputs(tab)]
    + tab.texts(css(".prompt span"))
    + tab.bounding_boxes(css(".stage circle.plug")).map(box => "{box.x} {box.y}")
}

fn meddle(tab: BrowserTab, steps: [Meddling], edit down: Set<OtherFinger>) {
  left_alone = cables(tab)
  for step in steps {
    match step {
      :touch(finger, spot) if down.has(finger) =>
        tab.finger_move(css(spot.target), 12, 12, finger: finger)
      :touch(finger, spot) => {
        tab.finger_down(css(spot.target), 12, 12, finger: finger)
        down.add(finger)
      }
      :lift(finger) => if down.swap_remove(finger) { tab.finger_up(finger: finger) }
      :click(spot) => {
        tab.point_at(css(spot.target), 12, 12)
        tab.pointer_down()
        tab.pointer_up()
      }
      :click_prompt(unplugs) => if tab.count(css(".prompt")) > 0 {
        tab.click(if unplugs { "Unplug" } else { "Cancel" })
      }
    }

    expect cables(tab) == left_alone
  }
}

type Drag = plug_to_socket | tag_to_socket | plug_to_nowhere | tag_to_nowhere

table outcome(drag: Drag) -> (Spot, Spot, Str) {
  :plug_to_socket  => (:drums_plug, :spare_socket, "Voice Guitar Keys empty Drums")
  :tag_to_socket   => (:keys_tag, :voice_plug, "Keys Guitar empty Drums empty")
  :plug_to_nowhere => (:voice_plug, :scenery, "empty Guitar Keys Drums empty")
  :tag_to_nowhere  => (:drums_tag, :scenery, "Voice Guitar Keys Drums empty")
}

test "whatever other fingers do meanwhile, a drag does just what it would have done alone" (
  drag: Drag,
  before_it_moves: [Meddling; 3],
  before_it_lifts: [Meddling; 3],
) {
  set_time_limit(3m)
  (from, to, patched) = outcome(drag)
  tab = open_on_a_tablet()
  var down = Set<OtherFinger>()
  tab.finger_down(css(from.target), 12, 12)
  meddle(tab, before_it_moves, edit down)
  tab.finger_move(css(to.target), 12, 12)
  expect tab.count(css(".prompt")) == 1
  meddle(tab, before_it_lifts, edit down)
  tab.finger_up()
  expect inputs(tab) == patched

  // Those that came later picked nothing up, so they have nothing to drag or to drop.
  for finger in down {
    tab.finger_move(css(Spot.spare_socket.target), 12, 12, finger: finger)
    tab.finger_up(finger: finger)
  }

  expect inputs(tab) == patched and tab.count(css(".prompt")) == 0
}
