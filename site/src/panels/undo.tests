// The Undo button, as a volunteer meets it.
import test_tabs { BrowserTab, css, role, wait }
import ../lessons/lesson { Lesson }
import ../testing/page_steps { open_lesson, press_all }

with test_tabs

const voice_send = "Channel 1 send to Aux 3"

fn is_lit(tab: BrowserTab, button: Str) -> Bool { tab.attribute(button, "aria-pressed") == "true" }

// The debrief's list, after the line that it always begins with.
fn listed_moves(tab: BrowserTab) -> List<Text> {
  tab.click("Debrief")
  lines = tab.texts(css(".timeline li .act"))
  tab.click("Back to the desk")
  expect lines[0] == "When it was asked"
  lines[1..]
}

test "Undo takes back a mute, and then a whole sweep" {
  tab = open_lesson("More me")
  expect tab.is_disabled("Undo")
  for _ in 0..6 { tab.press_in(voice_send, "up") }
  tab.click("Channel 3 mute")
  expect tab.attribute("Undo", "data-tip") == "Take back “Keys mute on”"
  tab.click("Undo")
  expect not is_lit(tab, "Channel 3 mute") and tab.value(voice_send) == "-6"
  expect tab.attribute("Undo", "data-tip") == "Take back “Voice Aux 3 send −12 → −6”"
  tab.click("Undo")
  expect tab.value(voice_send) == "-12" and tab.is_disabled("Undo")
  expect listed_moves(tab) == []
}

test "a slip that's taken back spoils nothing, and the next request can't reach back" {
  tab = open_lesson("More me")
  tab.type(voice_send, "-6")
  tab.type("Channel 4 fader", "-20")
  tab.click("Undo")
  expect tab.value("Channel 4 fader") == "-10"
  tab.click("How’s that?")
  expect listed_moves(tab) == ["Voice Aux 3 send −12 → −6"]
  tab.click("Next request")
  expect tab.is_disabled("Undo") and tab.value(voice_send) == "-6"
}

test "Undo takes away the musician's thanks, or their complaint" {
  tab = open_lesson("More me")
  (volume, reply) = each(("-6", "That’s it, thank you!"), ("-3", "That’s too much voice."))
  tab.type(voice_send, volume)
  tab.click("How’s that?")
  expect tab.has_text(css(".answer"), reply)
  tab.click("Undo")
  expect tab.value(voice_send) == "-12" and tab.texts(css(".answer p")) == []
  tab.click("How’s that?")
  expect tab.texts(css(".answer p")) == ["Dev: “I need more voice than that.”"]
}

test "Undo goes back to a level that was accepted, even from where its sweep began" {
  tab = open_lesson("More me")
  tab.type(voice_send, "-6")
  tab.click("How’s that?")
  expect tab.has_text(css(".answer"), "That’s it, thank you!")
  for slip in ["-20", "-12"] {
    tab.type(voice_send, slip)
    tab.click("Undo")
    expect tab.value(voice_send) == "-6"
  }

  tab.click("Undo")
  expect tab.value(voice_send) == "-12" and tab.is_disabled("Undo")
}

test "a refusal ends a sweep too, and the turns after it join up as usual" {
  tab = open_lesson("More me")
  tab.type(voice_send, "-10")
  tab.click("How’s that?")
  expect tab.has_text(css(".answer"), "I need more voice than that.")
  for volume in ["-8", "-6"] { tab.type(voice_send, volume) }
  tab.click("How’s that?")
  expect tab.has_text(css(".answer"), "That’s it, thank you!")
  expect listed_moves(tab) == ["Voice Aux 3 send −12 → −10", "Voice Aux 3 send −10 → −6"]
}

test "Undo puts back a plug that was pushed out" {
  tab = open_lesson("Free play")
  press_all(tab, ["Channel 2 mute", "Channel 4 mute", "Drums cable", "Socket 2: Guitar"])
  expect tab.is_visible("Socket 2: Drums") and tab.is_visible("Socket 4: empty")
  tab.click("Undo")
  expect tab.is_visible("Socket 2: Guitar") and tab.is_visible("Socket 4: Drums")
  expect is_lit(tab, "Channel 2 mute") and is_lit(tab, "Channel 4 mute")
}

test "Undo takes back a Reset" {
  tab = open_lesson("Gig night")
  tab.click("Main mute")
  tab.type("Channel 1 gain", "40")
  tab.type("Channel 2 gain", "34")
  tab.click("Reset")
  expect tab.attribute("Undo", "data-tip") == "Take back “Reset to how it was”"
  tab.click("Undo")
  expect is_lit(tab, "Main mute")
  expect (tab.value("Channel 1 gain"), tab.value("Channel 2 gain")) == ("40", "34")
  expect listed_moves(tab)
    == ["Main mute on", "Channel 1 gain +30 → +40", "Channel 2 gain +30 → +34"]
  tab.click("Undo")
  expect (tab.value("Channel 1 gain"), tab.value("Channel 2 gain")) == ("40", "30")
}

test "Undo cures no mishap, and each lesson has its own" {
  tab = open_lesson("Lost signals")
  expect is_lit(tab, "Channel 3 mute") and tab.is_disabled("Undo")
  tab.click("Channel 3 mute")
  tab.click("Free play")
  expect tab.is_disabled("Undo")
  press_all(tab, ["Main mute", "Undo"])
  tab.click("Lost signals")
  expect not is_lit(tab, "Channel 3 mute")
  tab.click("Undo")
  expect is_lit(tab, "Channel 3 mute") and tab.is_disabled("Undo")
}

test "every lesson has Undo" {
  set_time_limit(2m)
  tab = open_lesson(each(Lesson.all).title)
  press_all(tab, ["Channel 5 mute", "Undo"])
  expect not is_lit(tab, "Channel 5 mute") and tab.is_disabled("Undo")
}

test "on a phone or a laptop, Undo is in view beside Reset and Skip, and takes the keyboard" {
  set_time_limit(2m)
  (width, height) = each((390, 800), (1366, 768))
  tab = open_lesson("More me")
  tab.resize(width, height)
  tab.click("Channel 3 mute")
  tab.focus("How’s that?")
  tab.press("tab")
  expect tab.is_focused("Undo") and not tab.overflows_horizontally(css("html"))
  boxes = ["Undo", "Reset", "Skip"].map(button => tab.bounding_box(button))
  for box in boxes {
    expect box.y == boxes[0].y and 0.0 <= box.y and box.y + box.height <= F64(height)
    expect 0.0 <= box.x and box.x + box.width <= F64(width)
  }

  wait(1s)
  expect tab.texts(role(:tooltip)) == ["Take back “Keys mute on”"]
  tab.press("enter")
  expect not is_lit(tab, "Channel 3 mute")
}
