import test_tabs { css, open_tab, role, wait }
import ../testing/page_steps { open_lesson }

with test_tabs

test "the desk shows its settings, its meters and what's plugged in" {
  tab = open_tab("/")
  expect tab.texts(css(".peak")) == List.filled(9, "·")
  tab.click("More me")
  expect tab.texts(css(".tape"))
    == ["Voice", "Guitar", "Keys", "Drums", "empty", "Mara", "Theo", "Dev", "Audience"]
  expect tab.texts(css(".strip.source-guitar .setting")) == ["+34", "−12", "−14", "off", "−9"]
  expect tab.texts(css(".peak")) == ["0", "0", "0", "0", "·", "−4", "−3", "−5", "−1"]
}

test "a clip lamp stays lit until the gain comes down" {
  tab = open_lesson("Free play")
  tab.type("Channel 3 gain", "29")
  tab.type("Channel 3 fader", "-30")
  tab.click("Channel 3 mute")
  expect tab.is_visible(role(:img, "Channel 3 meter: +12 dB, clipping"))
  expect tab.count(css(".clip-lamp.is-lit")) == 1
  tab.type("Channel 3 gain", "28")
  expect tab.is_visible(role(:img, "Channel 3 meter: +12 dB"))
    and tab.count(css(".clip-lamp.is-lit")) == 0
}

test "each control of an output moves that output's meter alone" {
  tab = open_lesson("Free play")
  tab.click("Aux 1 mute")
  tab.type("Aux 2 master", "-10")
  tab.click("Aux 3 post-fader")
  expect tab.texts(css(".outputs .peak")) == ["·", "−13", "−13", "−1"]
}

test "a lesson keeps its desk while another is open" {
  tab = open_tab("/")
  tab.type("Channel 1 gain", "7")
  tab.click("More me")
  expect tab.value("Channel 1 gain") == "40"
  tab.click("First sound")
  expect tab.value("Channel 1 gain") == "7"
}

test "a knob turns from where it was, stops at its end, and stays once it's let go" {
  set_time_limit(2m)
  tab = open_lesson("Free play")
  knob = css(".source-keys .gain .slider")
  tab.point_at(knob, 20, 30)
  tab.pointer_down()
  expect tab.value("Channel 3 gain") == "16"
  tab.point_at(knob, 20, 10)
  expect tab.value("Channel 3 gain") == "21"
  tab.point_at(knob, 20, 130)
  tab.pointer_up()
  tab.point_at(knob, 20, 10)
  expect tab.value("Channel 3 gain") == "0"
  tab.press("up")
  expect tab.value("Channel 3 gain") == "1"
}

test "a knob, a fader and a meter are drawn where their numbers say" {
  tab = open_lesson("Free play")
  tab.type("Channel 1 send to Aux 1", "-15")
  tab.type("Channel 1 gain", "22")
  expect tab.attribute(css(".source-voice .bus-aux1 .pointer"), "transform") == "rotate(135)"
  expect tab.attribute(css(".source-voice .fader-cap"), "style") == "bottom: 72%;"
  expect tab.attribute(css(".source-voice .lights"), "style") == "height: 50%;"
}

test "a fader is let go when the browser cancels its drag" {
  set_time_limit(2m)
  tab = open_tab("/")
  tab.resize(1440, 900)
  fader = css(".strip.bus-main .slider")
  tab.point_at(fader, 18, 40)
  tab.pointer_down()
  tab.point_at(fader, 18, 70)
  tab.fire_event(fader, "pointercancel")
  tab.point_at(fader, 18, 100)
  expect tab.value("Main master") == "-10"
}

// No two are given the same position, so one that's wired to another's setting shows.
test "each knob and fader keeps a setting of its own" {
  set_time_limit(2m)
  tab = open_tab("/")
  var expected = List<Text>()
  for channel in 1..=5 {
    tab.type("Channel {channel} gain", "{channel}")
    expected.push("+{channel}")
    for control in ["send to Aux 1", "send to Aux 2", "send to Aux 3", "fader"] {
      tab.type("Channel {channel} {control}", "-{expected.size}")
      expected.push("−{expected.size}")
    }
  }

  for bus in ["Aux 1", "Aux 2", "Aux 3", "Main"] {
    tab.type("{bus} master", "-{expected.size}")
    expected.push("−{expected.size}")
  }

  expect tab.texts(css(".desk .setting")) == expected
}

test "each switch turns itself on and off, and no other" {
  set_time_limit(2m)
  var labels: List<Text> = ["Main mute"]
  for channel in 1..=5 {
    labels += ["Channel {channel} 48V", "Channel {channel} mute", "Channel {channel} to Main"]
  }

  for aux in 1..=3 { labels += ["Aux {aux} post-fader", "Aux {aux} mute"] }

  tab = open_tab("/")
  pressed = css(`.desk [aria-pressed="true"]`)
  for label in labels {
    tab.click(label)
    expect tab.attribute(pressed, "aria-label") == label and tab.count(pressed) == 1
    tab.click(label)
    expect tab.count(pressed) == 0
  }
}

test "a control shows its tip to the keyboard as it does to the mouse" {
  set_time_limit(2m)
  tab = open_tab("/")
  tab.focus("Channel 1 48V")
  for tip in ["Gain: this sound, in every mix", "Cuts this sound out of every mix"] {
    tab.press("tab")
    wait(1s)
    expect tab.texts(role(:tooltip)) == [tip]
  }

  tab.hover(css(`[aria-label="Channel 2"] .bus-aux1 .slider`))
  wait(1s)
  expect tab.texts(role(:tooltip)) == ["Send: this sound, in Aux 1 only"]
}
