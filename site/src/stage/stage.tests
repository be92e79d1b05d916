import test_tabs { BrowserTab, css, open_blank_tab, open_tab }
import ../testing/page_steps { open_lesson }

with test_tabs

fn activities(tab: BrowserTab) -> List<Text> {
  Listener.all.map(
    listener => tab.attribute(css("#speaker-{listener.name}"), "data-activity") else ""
  )
}

test "a speaker shows when it's silent, ringing or howling, and the band wince at a howl" {
  tab = open_lesson("Free play")
  tab.click("Aux 3 mute")
  tab.type("Channel 1 send to Aux 1", "2")
  expect activities(tab) == ["playing", "ringing", "playing", "silent"]
  expect tab.count(css(".stage .mood-happy")) == 3
  tab.type("Channel 1 send to Aux 1", "3")
  expect activities(tab) == ["playing", "howling", "playing", "silent"]
  expect tab.count(css(".stage .mood-pained")) == 3
}

// The names on the desk's strips: five inputs, the three auxes, and Main.
fn patch(tab: BrowserTab) -> Text { tab.texts(css(".tape")).join(" ").replace("empty", "-") }

test "a cable is plugged in by clicking it and then a socket, and is drawn between the two" {
  set_time_limit(2m)
  tab = open_tab("/")
  tab.click("Keys cable")
  expect tab.is_visible("Choose an input for the keys.") and tab.count(css(".fits")) == 5
  tab.click("Socket 2: empty")
  tab.click("Dev cable")
  tab.click("Socket Aux 1: empty")
  expect patch(tab) == "- Keys - - - Dev - - -" and tab.count(css(".cable")) == 2
  expect tab.attribute(css(".source-keys .cable"), "d") == "M 104 238 C 104 374 154 302 154 364"
}

test "a microphone doesn't fit an output, and stays in the hand" {
  set_time_limit(2m)
  tab = open_tab("/")
  tab.click("Voice cable")
  tab.click("Socket Main: empty")
  tab.click("Socket 1: empty")
  expect patch(tab) == "Voice - - - - - - - -"
}

test "a plug can be put back, moved in place of another, or pulled out" {
  set_time_limit(2m)
  tab = open_lesson("Free play")
  tab.click("Socket 1: Voice")
  tab.press("escape")
  tab.click("Socket 5: empty")
  expect patch(tab) == "Voice Guitar Keys Drums - Mara Theo Dev Audience"
  tab.click("Socket 1: Voice")
  tab.click("Socket 3: Keys")
  tab.click("Hall cable")
  tab.click("Unplug")
  expect patch(tab) == "- Guitar Voice Drums - Mara Theo Dev -"
}

test "a cable isn't carried into another lesson" {
  set_time_limit(2m)
  tab = open_tab("/")
  tab.click("Voice cable")
  tab.click("Free play")
  tab.click("Socket 5: empty")
  expect patch(tab) == "Voice Guitar Keys Drums - Mara Theo Dev Audience"
}

test "a speaker's power button silences that speaker alone" {
  set_time_limit(2m)
  tab = open_lesson("Free play")
  tab.click("Power to Theo’s wedge")
  expect activities(tab) == ["playing", "playing", "silent", "playing"]
}

test "a cable can be dragged into a socket, and its plug dragged out" {
  set_time_limit(2m)
  tab = open_tab("/")
  tab.resize(1440, 900)
  tab.drag("Drums cable", "Socket 4: empty")
  expect patch(tab) == "- - - Drums - - - - -" and tab.count(css(".prompt")) == 0
  tab.drag("Socket 4: Drums", "Socket Main: empty")
  tab.drag("Drums cable", css("h1"))
  expect patch(tab) == "- - - Drums - - - - -"
  tab.drag("Socket 4: Drums", css("h1"))
  expect patch(tab) == "- - - - - - - - -"
  tab.press_in("Voice cable", "enter")
  expect tab.count(css(".prompt")) == 1
}

test "a drag that the browser cancels leaves the plug where it was" {
  set_time_limit(2m)
  tab = open_blank_tab()
  tab.add_touch_screen()
  tab.visit("/")
  tab.click("Free play")
  tab.finger_down("Socket 1: Voice", 10, 10)
  tab.finger_move("Socket 1: Voice", 10, -90)
  expect tab.count(css(".prompt")) == 1
  tab.cancel_touch()
  expect tab.count(css(".prompt")) == 0 and patch(tab).starts_with("Voice")
}

test "only the musicians who hear a distorted sound frown at it" {
  tab = open_lesson("Free play")
  tab.type("Channel 4 gain", "39")
  expect tab.count(css(".stage .mood-doubtful")) == 2 and tab.count(css(".stage .mood-happy")) == 1
}
