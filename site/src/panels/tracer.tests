import test_tabs { BrowserTab, css }
import ../testing/page_steps { open_lesson, press_all, remarks }

with test_tabs

fn follow_in_free_play(signal: Str) -> BrowserTab {
  tab = open_lesson("Free play")
  tab.click("Follow {signal}")
  tab
}

fn levels(tab: BrowserTab) -> Text { tab.texts(css(".path b")).join(" ") }

test "a signal is followed to its speaker, or to where it goes missing" {
  tab = follow_in_free_play("Guitar to Theo")
  expect levels(tab) == "−34 −34 0 0 0 −14 −14 −14 −14" and tab.is_visible("No fader")
  expect remarks(tab) == "It arrives at −14 dB, and sounds clean."
  tab.type("Aux 2 master", "-30")
  expect remarks(tab) == "It’s connected all the way, but too quiet to hear."
  tab.click("Channel 2 mute")
  expect levels(tab) == "−34 −34 0 × · · · · ·"
  tab.click("Channel 2 48V")
  expect remarks(tab) == "Stops at Cable. Its condenser microphone needs 48V."
}

test "a signal stops at a speaker that's off or unplugged, and at a master that's down" {
  tab = follow_in_free_play("Voice to Dev")
  press_all(tab, ["Power to Dev’s wedge"])
  expect remarks(tab) == "Stops at Speaker. The speaker is switched off."
  tab.type("Aux 3 master", "-40")
  expect remarks(tab) == "Stops at Master. This output’s master is all the way down."
  tab.click("Dev cable")
  expect tab.texts(css(".prompt span")) == ["Choose an output for Dev’s wedge."]
  tab.click("Unplug")
  expect tab.count(css(".bang, .toast")) == 0
  expect remarks(tab)
    == "Stops at Speaker. The speaker isn’t plugged into an output, so there’s no mix to follow."
}

test "distortion is shown from the stage that clips to the speaker" {
  tab = follow_in_free_play("Keys to Audience")
  tab.type("Channel 3 gain", "33")
  tab.type("Channel 3 fader", "-25")
  expect levels(tab) == "−16 −16 +12 +12 −13 −13 −13 −13 −13"
  expect tab.count(css(".path .is-distorted")) == 7
  expect remarks(tab).starts_with("Distortion at Gain. That stage is overloaded by 5 dB")
}

test "what's said about ringing and feedback comes true" {
  tab = follow_in_free_play("Voice to Mara")
  tab.type("Channel 1 send to Aux 1", "6")
  expect remarks(tab).ends_with("Take at least 4 dB out of the loop.")
  tab.type("Channel 1 send to Aux 1", "2")
  expect remarks(tab) == "Ringing at Speaker. Another 1 dB, and it will howl."
  tab.type("Channel 1 send to Aux 1", "3")
  expect remarks(tab).starts_with("Feedback at Speaker.")
}

test "hiss is traced to a low gain" {
  tab = follow_in_free_play("Drums to Audience")
  tab.type("Channel 4 gain", "6")
  tab.type("Channel 4 fader", "10")
  expect remarks(tab).starts_with("Hiss at Gain. It’s only 25 dB above")
}

test "an unwanted change says how far it has gone" {
  tab = open_lesson("More me")
  tab.type("Channel 1 fader", "-9")
  expect remarks(tab) == "Unwanted change at Fader. It’s 5 dB quieter, and nobody asked for that."
  tab.type("Channel 1 fader", "-40")
  expect remarks(tab).starts_with("Unwanted change at Fader. It has left this mix")
  tab.click("Follow Drums to Mara")
  tab.type("Channel 4 send to Aux 1", "-9")
  expect remarks(tab).starts_with("Unwanted change at Send. It has joined this mix")
}

test "a sound's path and its remark are in view once it's clicked, on a laptop and a phone" {
  set_time_limit(2m)
  (width, height) = each((390, 800), (1366, 650))
  tab = open_lesson("Fuzz and hiss")
  tab.resize(width, height)

  // The page is scrolled to its top for one click, and down to the desk for the other.
  for control in ["Guide", "Channel 3 fader"] {
    tab.focus(control)
    tab.click("Follow Keys to Audience")
    panel = tab.bounding_box(css(".tracer"))
    expect panel.y >= 0.0 and panel.y + panel.height <= F64(height)
    expect remarks(tab).starts_with("Distortion at Gain.")
  }
}
