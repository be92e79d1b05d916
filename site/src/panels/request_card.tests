import test_tabs { BrowserTab, css, open_tab }
import ../testing/page_steps {
  accept_and_go_on, open_lesson, plug, press_all, remarks, skip_requests,
}

with test_tabs

fn reply(tab: BrowserTab) -> Text {
  tab.click("How’s that?")
  tab.texts(css(".answer p"))[0]
}

// Sets a control and asks. It gives the complaint and what's unticked, so nothing if all is well.
fn objections(tab: BrowserTab, control: Str, volume: Int) -> List<Text> {
  tab.type(control, "{volume}")
  said = reply(tab)
  [said].filter(it => not it.starts_with("“That’s it")) + tab.texts(css(".to-do"))
}

test "Mara talks a beginner through the gain" {
  tab = open_tab("/")
  expect tab.texts(css(".to-do")) == ["Voice meter: −6 to +6"] and tab.count(css(".hint")) == 1
  expect reply(tab) == "Mara: “There’s no sign of the voice on your meters.”"
  plug(tab, "Voice", "1")
  expect reply(tab) == "Mara: “You need more gain on the voice.”"
  tab.type("Channel 1 gain", "47")
  expect reply(tab) == "Mara: “You need less gain on the voice.”"
  tab.type("Channel 1 gain", "46")
  expect reply(tab).starts_with("“That’s it, thank you!”")
  tab.click("Next request")
  expect reply(tab) == "Joan, in the audience: “I can’t hear the voice at all.”"
}

test "more voice for Dev is refused if it comes from the gain, and accepted from his send" {
  tab = open_lesson("More me")
  expect tab.texts(css(".to-do")) == ["Voice → Dev: −8 to −4"]
  tab.type("Channel 1 gain", "45")
  expect tab.texts(css(".to-do")) == ["Nothing else moves over 2 dB"]
  expect reply(tab) == "Joan, in the audience: “I didn’t ask for more voice!”"
  tab.click("Reset")
  expect tab.value("Channel 1 gain") == "40" and tab.is_disabled("Reset")
  expect reply(tab) == "Dev: “I need more voice than that.”"
  tab.type("Channel 1 send to Aux 3", "-3")
  expect reply(tab) == "Dev: “That’s too much voice.”"
  tab.type("Channel 1 send to Aux 3", "-4")
  expect tab.texts(css(".to-do")) == [] and reply(tab).starts_with("“That’s it")
}

test "a request that's spoiled after it was accepted has to be met again" {
  tab = open_lesson("Lost signals")
  tab.click("Channel 3 mute")
  tab.click("How’s that?")
  expect tab.is_visible("Next request") and tab.is_disabled("Skip")
  tab.click("Channel 4 to Main")
  expect reply(tab) == "Joan, in the audience: “I didn’t ask for less drums!”"
}

test "where only the agreed level is broken, the page says what it was" {
  set_time_limit(2m)
  tab = open_lesson("More me")
  voice = "Channel 1 send to Aux 3"
  tab.type(voice, "-8")
  accept_and_go_on(tab)
  tab.type("Channel 3 send to Aux 1", "-14")
  tab.type(voice, "-10")
  accept_and_go_on(tab)
  tab.type("Channel 2 fader", "-4")
  expect objections(tab, voice, -11) == [
    "Dev: “You’ve let the voice creep down, and −8 was agreed.”",
    "Nothing else moves over 2 dB (Voice → Dev: −8 was agreed)",
  ]

  expect tab.attribute("Follow Voice to Dev", "aria-description")
    == "-11 dB Unwanted change (−8 was agreed)"
  tab.click("Debrief")
  expect tab.texts(css("#chart-voice .remarks p"))
    == ["Unwanted change at Send. It’s 3 dB quieter than the −8 dB that was agreed."]

  tab.click("Back to the desk")
  for volume in [-10, -9, -8] { expect objections(tab, voice, volume) == [] }
  expect objections(tab, voice, -7)
    == ["Dev: “I didn’t ask for more voice!”", "Nothing else moves over 2 dB"]
}

test "it says so where silence was agreed, until the sound is too loud for this request alone" {
  set_time_limit(2m)
  tab = open_lesson("More me")
  guitar = "Channel 2 send to Aux 3"
  tab.type("Channel 1 send to Aux 3", "-6")
  tab.type(guitar, "-38")
  accept_and_go_on(tab)
  tab.type("Channel 3 send to Aux 1", "-15")
  tab.click("Follow Guitar to Dev")
  expect objections(tab, guitar, -37) == [
    "Dev: “You’ve let the guitar creep up, and silence was agreed.”",
    "Nothing else moves over 2 dB (Guitar → Dev: silence was agreed)",
  ]

  expect remarks(tab) == "Unwanted change at Send. It arrives at −37 dB, where silence was agreed."
  expect objections(tab, guitar, -35)
    == ["Dev: “I didn’t ask for more guitar!”", "Nothing else moves over 2 dB"]
  expect remarks(tab) == "Unwanted change at Send. It’s 3 dB louder, and nobody asked for that."
}

test "it says so of a sound under repair too" {
  set_time_limit(2m)
  tab = open_lesson("Lost signals")
  tab.click("Channel 3 mute")
  tab.type("Channel 4 fader", "-8")
  accept_and_go_on(tab)
  expect tab.texts(css(".to-do")) == ["Drums → Audience: −10 to −8"]
  tab.click("Channel 4 to Main")
  expect objections(tab, "Channel 4 fader", -8) == []
  expect objections(tab, "Channel 4 fader", -11)
    == ["Joan, in the audience: “I need more drums than that.”", "Drums → Audience: −10 to −8"]

  expect objections(tab, "Channel 4 fader", -7) == [
    "Joan, in the audience: “You’ve let the drums creep up, and −10 was agreed.”",
    "Drums → Audience: −10 to −8 (−10 was agreed)",
  ]

  tab.click("Debrief")
  expect tab.texts(css("#chart-drums .remarks p"))
    == ["Unwanted change at Fader. It’s 3 dB louder than the −10 dB that was agreed."]
}

test "pulling down the fader doesn't answer a complaint of distortion" {
  tab = open_lesson("Fuzz and hiss")
  tab.type("Channel 3 fader", "-39")
  expect tab.texts(css(".to-do")).has("Clean sound")
  expect reply(tab) == "Joan, in the audience: “I can hear distortion on the keys.”"
}

test "Mara's voice howls before it gets on top of the keys, which have to come down instead" {
  tab = open_lesson("Feedback")
  skip_requests(tab, 1)
  expect reply(tab) == "Mara: “My voice is still lost in the keys.”"
  tab.type("Channel 1 send to Aux 1", "7")
  expect reply(tab) == "Mara: “Ow! There’s feedback from the voice!”"
  tab.click("Reset")
  tab.type("Channel 3 send to Aux 1", "-40")
  expect reply(tab) == "Mara: “I do still need some keys.”"
}

fn open_with_keys_down_for_mara(master: Int = 0) -> BrowserTab {
  tab = open_lesson("Feedback")
  tab.type("Aux 1 master", "{master}")
  accept_and_go_on(tab)
  tab.type("Aux 1 master", "0")
  tab.type("Channel 3 send to Aux 1", "-24")
  tab
}

test "Mara refuses a wedge that rings" {
  tab = open_with_keys_down_for_mara()
  for volume in [0, 2] {
    expect objections(tab, "Channel 1 send to Aux 1", volume)
      == ["Mara: “It’s ringing! Any more voice, and it’ll howl.”", "Clean sound"]
  }

  expect objections(tab, "Channel 1 send to Aux 1", -1) == []
}

test "Mara wants her voice within 2 dB of what was agreed, wherever the repair left it" {
  set_time_limit(2m)
  tab = open_with_keys_down_for_mara(master: each(-2, 0, 2))
  expect objections(tab, "Channel 1 send to Aux 1", -8) == []
  expect objections(tab, "Channel 1 send to Aux 1", -9) == [
    "Mara: “I want my voice back, since −6 was agreed.”",
    "Voice → Mara: −8 or more (−6 was agreed)",
  ]
}

test "a double click asks once, and doesn't go on" {
  set_time_limit(2m)
  tab = open_lesson("Lost signals")
  tab.click("Channel 3 mute")
  tab.double_click("How’s that?")
  expect tab.texts(css(".asker")) == ["Theo · request 1 of 5"]
  tab.double_click("Next request")
  expect tab.texts(css(".asker")) == ["Joan, in the audience · request 2 of 5"]
  expect tab.texts(css(".answer p")) == []
}

test "skipping asks first, and the next request hides its hint" {
  tab = open_lesson("More me")
  tab.click("Show a hint")
  tab.click("Skip")
  tab.click("Cancel")
  expect tab.texts(css(".asker")) == ["Dev · request 1 of 5"] and tab.count(css(".hint")) == 1
  skip_requests(tab, 1)
  expect tab.texts(css(".asker")) == ["Mara · request 2 of 5"] and tab.count(css(".hint")) == 0
}

test "the card says so when the desk has been set up afresh, and only then" {
  tab = open_lesson("Feedback")
  for _ in 0..3 {
    expect tab.count(css(".afresh")) == 0
    skip_requests(tab, 1)
  }

  expect tab.is_visible("The desk has been set up afresh for this request.")
  expect reply(tab) == "Mara: “Ow! There’s feedback from the voice!”"
}

test "a hall that was skipped is given a voice, and Joan wants the guitar just under it" {
  set_time_limit(2m)
  tab = open_tab("/")
  skip_requests(tab, 3)
  expect tab.count(css(".afresh")) == 1
  plug(tab, "Guitar", "2")
  press_all(tab, ["Channel 2 48V", "Channel 2 to Main"])
  tab.type("Channel 2 gain", "34")
  for (volume, words) in [
    (-40, "I can’t hear the guitar at all."),
    (-13, "I need more guitar than that. I’d like it 2 to 8 dB under the voice."),
    (-5, "That’s too much guitar. I’d like it 2 to 8 dB under the voice."),
  ] {
    expect objections(tab, "Channel 2 fader", volume)
      == ["Joan, in the audience: “{words}”", "Guitar → Audience: 2 to 8 dB under the voice"]
  }

  expect objections(tab, "Channel 2 fader", -6) == []
}

test "someone with a complaint doesn't smile until it's dealt with" {
  tab = open_lesson("Lost signals")
  expect tab.count(css(".portrait .mood-doubtful")) == 1
  tab.click("Channel 3 mute")
  tab.click("How’s that?")
  expect tab.count(css(".portrait .mood-happy")) == 1
}

// Meets First sound's first two requests with the hall on this output.
fn open_with_hall_on(output: Str, also_press: [Str] = []) -> BrowserTab {
  tab = open_tab("/")
  plug(tab, "Voice", "1")
  tab.type("Channel 1 gain", "40")
  accept_and_go_on(tab)
  plug(tab, "Hall", output)
  press_all(tab, ["Power to the hall speakers", "Channel 1 to Main"])
  tab.type("Channel 1 fader", "-4")
  if output != "Main" { tab.type("Channel 1 send to {output}", "-4") }
  for button in also_press { tab.click(button) }
  accept_and_go_on(tab)
  expect tab.is_visible("Mara · request 3 of 5")
  tab
}

test "a hint to plug Mara into Aux 1 says so if the hall is there" {
  expect open_with_hall_on("Aux 1").has_text(css(".hint"), "the hall speakers on Aux 1")
}

test "a hint names just the outputs and Post buttons that aren't as it expects" {
  set_time_limit(2m)
  output = each("Main", "Aux 1", "Aux 2", "Aux 3")
  is_post = each(false, true)
  pressed: List<Str> = if is_post { ["Aux 2 post-fader"] } else { [] }
  hint = open_with_hall_on(output, also_press: pressed).texts(css(".hint")).join(" ")
  expect hint.contains("the hall speakers on {output}") == (output != "Main")
  expect hint.contains("Aux 2 on Post") == is_post
  expect hint.contains("usual") == (output != "Main" or is_post)
}
