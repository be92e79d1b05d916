// Which control a volunteer is sent to for an unwanted change.
import test_tabs { BrowserTab, css, role }
import ../testing/page_steps { open_lesson, plug, remarks, skip_requests }

with test_tabs

fn remarks_on_keys(tab: BrowserTab, listener: Str) -> Text {
  tab.click("Follow Keys to {listener}")
  remarks(tab)
}

fn unasked(stage: Str, shift: Str) -> Text {
  "Unwanted change at {stage}. It’s {shift}, and nobody asked for that."
}

test "a gain that has been put right passes its blame to the fader, or to a pre-fader send" {
  tab = open_lesson("Fuzz and hiss")
  tab.type("Channel 3 gain", "16")
  expect remarks_on_keys(tab, "Audience") == unasked("Fader", "12 dB quieter")
  expect remarks_on_keys(tab, "Mara") == unasked("Send", "12 dB quieter")

  tab.type("Channel 3 fader", "-8")
  for index, volume in ["-14", "-5", "-11"] {
    tab.type("Channel 3 send to Aux {index + 1}", volume)
  }

  expect remarks_on_keys(tab, "Mara") == unasked("Send", "5 dB quieter")
  expect tab.texts(css(".path .mark-change span")) == ["Send"]

  tab.click("Debrief")
  tab.click(css(".timeline li:last-child .move"))
  tab.click(role(:tab, "Mara"))
  expect tab.texts(css("#chart-keys .remarks p")) == [unasked("Send", "5 dB quieter")]
  expect tab.attribute(css("#chart-keys .highlight"), "transform") == "translate(320 0)"

  tab.click("Back to the desk")
  tab.type("Channel 3 send to Aux 1", "-9")
  tab.click("How’s that?")
  expect tab.has_text(css(".answer"), "That’s it, thank you!")
}

test "a gain is blamed unless the request asks for its meter, and that's from -6 to +6" {
  (lesson, gain, stage, shift) = each(
    ("Fuzz and hiss", "9", "Gain", "19 dB quieter"),
    ("Fuzz and hiss", "10", "Send", "18 dB quieter"),
    ("Fuzz and hiss", "22", "Send", "6 dB quieter"),
    ("Fuzz and hiss", "23", "Gain", "5 dB quieter"),
    ("More me", "21", "Gain", "5 dB louder"),
  )

  tab = open_lesson(lesson)
  tab.type("Channel 3 gain", gain)
  expect remarks_on_keys(tab, "Mara") == unasked(stage, shift)
}

test "switching Post off is blamed on the send, and the remark says what was switched" {
  tab = open_lesson("More me")
  skip_requests(tab, 4)
  tab.click("Aux 3 post-fader")
  expect remarks_on_keys(tab, "Dev") == "{unasked("Send", "8 dB louder")} Post was switched off."
  expect tab.texts(css(".path li:last-child b")) == ["−3"]
  expect tab.texts(css(".path .mark-change span")) == ["Send"]
  tab.type("Channel 3 send to Aux 3", "-11")
  expect remarks_on_keys(tab, "Dev") == "It arrives at −11 dB, and sounds clean."

  // The send has now gone too far by itself.
  tab.type("Channel 3 send to Aux 3", "-15")
  expect remarks_on_keys(tab, "Dev") == unasked("Send", "4 dB quieter")
}

test "switching Post on is blamed on the fader that it brings into the path" {
  tab = open_lesson("More me")
  tab.click("Aux 3 post-fader")
  expect remarks_on_keys(tab, "Dev") == unasked("Fader", "8 dB quieter")
}

test "a sound that's moved off its broken line is compared with its old channel" {
  tab = open_lesson("Lost signals")
  skip_requests(tab, 4)
  tab.click("Follow Voice to Audience")
  expect remarks(tab) == "Stops at Cable. The line from its socket to the desk is broken."
  plug(tab, "Voice", "5")
  expect remarks(tab) == "Stops at Fader. Its channel’s fader is all the way down."
  tab.click("Channel 5 to Main")
  tab.type("Channel 5 fader", "-4")
  tab.type("Channel 5 gain", "35")
  expect remarks(tab)
    == "Unwanted change at Gain. It’s 5 dB quieter than before the mishap, from the Gain on."
  tab.click("How’s that?")
  expect tab.texts(css(".answer p")) == ["Joan, in the audience: “I need more voice than that.”"]
}
