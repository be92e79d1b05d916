// Several fingers on the stage at once.
import test_tabs { BrowserTab, css, open_blank_tab }

with test_tabs

fn open_on_a_tablet() -> BrowserTab {
  tab = open_blank_tab()
  tab.add_touch_screen()
  tab.visit("/")
  tab.resize(1024, 768)
  tab.click("More me")
  tab
}

fn inputs(tab: BrowserTab) -> Text { tab.texts(css(".inputs .tape")).join(" ") }
fn has_banged(tab: BrowserTab) -> Bool { tab.count(css(".bang, .toast")) > 0 }

test "two fingers that rest on two plugs move no cable" {
  set_time_limit(2m)
  tab = open_on_a_tablet()
  tab.finger_down("Socket 1: Voice", 20, 20, finger: 1)
  tab.finger_down(each("Socket 4: Drums", "Drums cable"), 20, 10, finger: 2)
  tab.finger_move("Socket 1: Voice", 21, 20, finger: 1)
  for finger in each([1, 2], [2, 1]) { tab.finger_up(finger: finger) }
  expect inputs(tab) == "Voice Guitar Keys Drums empty"
  expect not has_banged(tab) and tab.is_disabled("Undo")
}

test "a finger drags its own plug, though a second comes to rest on another" {
  set_time_limit(2m)
  tab = open_on_a_tablet()
  tab.click("Channel 4 mute")
  tab.focus("Socket 4: Drums")
  tab.finger_down("Socket 4: Drums", 20, 20, finger: 1)
  tab.finger_down("Socket 1: Voice", 20, 20, finger: 2)
  tab.finger_move("Socket 5: empty", 20, 20, finger: 1)
  for finger in each([1, 2], [2, 1]) { tab.finger_up(finger: finger) }
  expect inputs(tab) == "Voice Guitar Keys empty Drums" and not has_banged(tab)
}
