import test_tabs { BrowserTab, css, role }
import ../rules/path { Stage }
import ../testing/page_steps { accept_and_go_on, open_lesson, press_all, skip_requests }

with test_tabs

// Tries the gain for Dev's request, thinks better of it, and uses his send.
fn debrief_after_a_detour() -> BrowserTab {
  tab = open_lesson("More me")
  tab.type("Channel 1 gain", "43")
  tab.type("Channel 1 gain", "45")
  tab.click("Reset")
  tab.type("Channel 1 send to Aux 3", "-6")
  tab.click("Debrief")
  tab
}

fn levels(tab: BrowserTab, source: Str) -> Text {
  tab.texts(css("#chart-{source} .dot text")).join(" ")
}

fn remarks_on(tab: BrowserTab, source: Str) -> Text {
  tab.texts(css("#chart-{source} .remarks p")).join(" / ")
}

fn points(tab: BrowserTab, line: Str) -> Text { tab.attribute(css(line), "points") else "" }

test "the debrief lists the moves, and opens at the one that changed other people's mixes" {
  tab = debrief_after_a_detour()
  expect tab.texts(css(".act")) == [
    "When it was asked",
    "Voice gain +40 → +45",
    "Reset to how it was",
    "Voice Aux 3 send −12 → −6",
  ]
  expect tab.texts(css(".consequence")) == ["Unwanted change for Audience, Mara, Theo"]
  expect tab.count(css(".lamp")) == 3
  expect levels(tab, "voice") == "−40 −40 +5 +5 +1 +1 +1 +1 +1"
  expect levels(tab, "drums") == "−26 −26 0 0 −10 −10 −10 −10 −10"
  expect remarks_on(tab, "voice").starts_with("Unwanted change at Gain. It’s 5 dB louder")
}

// The stages are 52 apart from x = 60, and y is 52 at 0 dB, with two to a decibel.
test "a diagram's lines are drawn from the levels now, the levels before, and the hiss" {
  tab = debrief_after_a_detour()
  expect points(tab, "#chart-voice .now")
    == "60,132 112,132 164,42 216,42 268,50 320,50 372,50 424,50 476,50"
  expect points(tab, "#chart-voice .before")
    == "60,132 112,132 164,52 216,52 268,60 320,60 372,60 424,60 476,60"
  expect points(tab, "#chart-voice .hiss")
    .starts_with("60,184 112,184 164,142 216,142 268,150 320,150 372,142 424,142 476,142")
  expect tab.attribute(css(".highlight"), "transform") == "translate(164 0)"
  expect tab.attribute(css("#chart-voice .wanted"), "y") == "56"
  expect tab.attribute(css("#chart-voice .wanted"), "height") == "8"
}

test "any move and any listener can be looked at, which leaves the desk alone" {
  tab = debrief_after_a_detour()
  tab.click(role(:tab, "Dev"))
  tab.click("Voice Aux 3 send −12 → −6")
  expect levels(tab, "voice") == "−40 −40 0 0 0 −6 −6 −6 −6"
  expect levels(tab, "guitar") == "−34 −34 0 0 0"
  expect tab.has_text(css("#chart-voice"), "No fader")
  tab.click("When it was asked")
  expect remarks_on(tab, "voice") == "It arrives at −12 dB, and sounds clean."
  tab.click("Back to the desk")
  expect tab.value("Channel 1 send to Aux 3") == "-6"
}

test "a lesson that's skipped through shows where each of its faults came in, and no stars" {
  tab = open_lesson("Fuzz and hiss")
  skip_requests(tab, 3)
  expect tab.is_visible("0 of 3 requests met") and tab.count(css(".stars li:not(.is-earned)")) == 3
  expect remarks_on(tab, "keys").starts_with("Distortion at Gain. That stage is overloaded by 7 dB")
  expect points(tab, "#chart-keys .distorted").starts_with("164,28 216,28 268,68")
  tab.click("2. Audience skipped")
  expect remarks_on(tab, "guitar").starts_with("Hiss at Gain.")
  tab.click("3. Theo skipped")
  expect remarks_on(tab, "drums").starts_with("Distortion at Master.")
  tab.click("Start this lesson again")
  expect tab.is_visible("Theo · request 1 of 3")
}

test "picking a move shows the listener that it troubled" {
  tab = open_lesson("More me")
  tab.click("Channel 4 to Main")
  tab.type("Channel 3 send to Aux 2", "0")
  tab.click("Debrief")
  tab.click(css(".act", text: "Keys Aux 2 send −5 → 0"))
  expect tab.texts(css("#chart-keys h3")) == ["Keys to Theo’s wedge"]
}

test "each move is marked with what it brought in, and the debrief opens at the first of those" {
  tab = open_lesson("Free play")
  tab.type("Channel 4 gain", "6")
  for (control, setting, words) in [
    ("Channel 4 fader", "10", "hiss on the drums"),
    ("Channel 1 send to Aux 1", "1", "hiss on the drums"),
    ("Channel 3 gain", "29", "distortion on the keys"),
  ] {
    tab.type(control, setting)
    tab.click("How’s that?")
    expect tab.texts(css(".answer p")) == ["Joan, in the audience: “I can hear {words}.”"]
  }

  tab.click("Debrief")
  expect tab.texts(css(".move span")) == [
    "When it was asked",
    "Drums gain +26 → +6",
    "Drums fader −10 → +10",
    "Hiss for Audience",
    "Voice Aux 1 send −6 → +1",
    "Ringing for Mara",
    "Keys gain +16 → +29",
    "Distortion for Audience, Mara, Theo, Dev",
  ]

  expect tab.texts(css(".move[aria-pressed=true] .act")) == ["Drums fader −10 → +10"]
}

test "requests are marked met, skipped or open, and the open one is shown first" {
  tab = open_lesson("Lost signals")
  tab.click("Channel 3 mute")
  accept_and_go_on(tab)
  tab.click("How’s that?")
  skip_requests(tab, 1)
  tab.click("Debrief")
  expect tab.texts(css(".badge")) == ["met", "skipped", "open"]
  expect tab.is_visible("1 of 5 requests met")
  expect tab.has_text(css(".timeline h3"), "My guitar’s gone dead")
}

test "a botched repair is told how far it's out, which way, and from which stage" {
  tab = open_lesson("Lost signals")
  tab.click("Channel 3 mute")
  tab.type("Channel 3 fader", "4")
  tab.click("How’s that?")
  expect tab.texts(css(".answer p")) == ["Joan, in the audience: “That’s too much keys.”"]
  tab.click("Debrief")
  expect tab.texts(css("#chart-keys h3")) == ["Keys to the hall speakers"]
  expect remarks_on(tab, "keys")
    == "Unwanted change at Fader. It’s 12 dB louder than before the mishap, from the Fader on."

  tab.click("Back to the desk")
  tab.type("Channel 3 fader", "-6")
  tab.click("How’s that?")
  expect tab.is_visible("Next request")
  tab.click("Debrief")
  expect remarks_on(tab, "keys") == "It arrives at −6 dB, and sounds clean."
}

test "the debrief opens at the listener whose repair was botched, and lights their lamp" {
  tab = open_lesson("Lost signals")
  tab.click("Channel 3 mute")
  tab.type("Channel 3 send to Aux 3", "-16")
  tab.click("Debrief")
  expect tab.texts(css("[role=tab]:has(.lamp)")) == ["Dev"]
  expect remarks_on(tab, "keys")
    == "Unwanted change at Send. It’s 5 dB quieter than before the mishap, from the Send on."
}

test "a bang stays in the debrief after Reset, and takes a star from an otherwise perfect run" {
  set_time_limit(2m)
  is_hasty = each(true, false)
  go_on: List<Str> = ["How’s that?", "Next request"]
  tab = open_lesson("Lost signals")
  for button in ["Channel 3 mute", "Channel 4 to Main"] { press_all(tab, [button] + go_on) }
  if is_hasty {
    press_all(tab, ["Channel 2 48V", "How’s that?"])
    expect tab.is_visible("Next request")
    tab.click("Reset")
  }

  press_all(tab, ["Channel 2 mute", "Channel 2 48V", "Channel 2 mute"] + go_on)
  press_all(tab, ["Dev cable", "Socket Aux 3: empty", "Power to Dev’s wedge"] + go_on)
  press_all(tab, ["Voice cable", "Socket 5: empty", "Channel 5 to Main"])
  for control in ["gain", "fader", "send to Aux 1", "send to Aux 2", "send to Aux 3"] {
    tab.type("Channel 5 {control}", tab.value("Channel 1 {control}"))
  }

  press_all(tab, ["How’s that?", "Finish"])
  if is_hasty {
    expect tab.texts(css(".stars li:not(.is-earned)"))
      == ["…and no bang, feedback or distortion of your making"]
    expect tab.texts(css(".move[aria-pressed=true] .act")) == ["Guitar 48V on"]
    expect tab.texts(css(".consequence")) == [
      "Bang in the hall speakers, Mara’s wedge and Theo’s wedge. Muting channel 2 first would have prevented it.",
    ]
  } else {
    expect tab.count(css(".is-earned")) == 3
  }
}

test "a bang that's taken back leaves the list, but is still marked, unlike a harmless slip" {
  tab = open_lesson("Free play")
  press_all(tab, ["Channel 2 48V", "Channel 3 mute", "Undo", "Undo", "Debrief"])
  expect tab.texts(css(".act")) == ["When it was asked"]
  expect tab.is_visible("You took back every move.")
  expect tab.texts(css(".slip span")) == [
    "Guitar 48V off",
    "Bang in the hall speakers, Mara’s wedge and Theo’s wedge. Muting channel 2 first would have prevented it.",
  ]
}

test "the slips are listed in the order that they were taken back, each with what was heard" {
  tab = open_lesson("More me")
  expect tab.attribute("Undo", "data-tip") == "There’s no move to take back"
  tab.type("Channel 1 gain", "53")
  press_all(tab, ["Channel 2 48V", "Undo", "Undo", "Debrief"])
  expect tab.is_visible("You took back every move.")
  expect tab.texts(css(".slip span")) == [
    "Guitar 48V off",
    "Bang in the hall speakers, Mara’s wedge and Theo’s wedge. Muting channel 2 first would have prevented it.",
    "Voice gain +40 → +53",
    "Feedback for Audience, Mara",
    "Distortion for Audience, Mara, Theo, Dev",
  ]
}

test "the debrief opens at a howl that was taken back, but not at an unwanted change" {
  tab = open_lesson("Fuzz and hiss")
  press_all(tab, ["Channel 4 mute", "Undo"])
  skip_requests(tab, 1)
  tab.type("Channel 1 send to Aux 1", "3")
  tab.click("Undo")
  skip_requests(tab, 2)
  expect tab.texts(css(".slip span")) == ["Voice Aux 1 send −6 → +3", "Feedback for Mara"]
  tab.click("1. Theo skipped")
  expect tab.count(css(".slips")) == 0
}

fn shows_level_at(tab: BrowserTab, stage: Stage) -> Bool {
  frame = tab.bounding_box(css("#chart-keys svg"))
  from_end = Stage.all.size - Int(stage)
  figure = tab.bounding_box(css("#chart-keys .dot:nth-last-child({from_end}) text"))
  frame.y <= figure.y and figure.y + figure.height <= frame.y + frame.height
}

test "the level that overloads a mix can be read on its diagram" {
  set_time_limit(2m)
  tab = open_lesson("Free play")
  tab.type("Channel 3 fader", "10")
  tab.type("Channel 3 gain", "28")
  tab.click("Debrief")
  expect levels(tab, "keys") == "−16 −16 +12 +12 +22 +22 +12 +12 +12"
  expect shows_level_at(tab, :fader)
}

// On a post-fader Aux, these give levels from -94 dB up to +32, which is the most that there can
// be.
test "every figure is inside its diagram, however high or low the level" {
  set_time_limit(3m)
  tab = open_lesson("Free play")
  tab.click("Aux 1 post-fader")
  for (gain, volume) in [(0, -39), (28, 2), (28, 3), (28, 5), (28, 10)] {
    tab.type("Channel 3 gain", "{gain}")
    tab.type("Channel 3 fader", "{volume}")
    tab.type("Channel 3 send to Aux 1", "{volume}")
    tab.click("Debrief")
    tab.click(css("li:last-child > .move"))
    tab.click(role(:tab, "Mara"))
    expect Stage.all.filter(stage => not shows_level_at(tab, stage)) == []
    tab.click("Back to the desk")
  }
}
