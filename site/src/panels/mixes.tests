import test_tabs { BrowserTab, css, open_tab }
import ../testing/page_steps { open_lesson }

with test_tabs

fn heard(tab: BrowserTab) -> List<Text> {
  Listener.all.map(listener => tab.texts(css("#mix-{listener.name} .level")).join(" "))
}

test "each listener's mix is shown, and a fader moves only the audience's" {
  tab = open_tab("/")
  expect heard(tab) == List.filled(4, "· · · ·")
  tab.click("More me")
  tab.type("Channel 3 fader", "2")
  expect heard(tab) == ["−4 −9 +2 −10", "−6 −12 −9 ·", "−10 −14 −5 −13", "−12 · −11 −8"]
  expect tab.name_of(css(".part.mark-change")) == "Follow Keys to Audience"
}

test "a bar is drawn against the range that's asked for, or else against the tolerance" {
  tab = open_lesson("More me")

  // The scale is 52 dB long, and starts at -40.
  expect tab.attribute(css("#mix-drummer .source-voice .bar"), "style") == "width: 53%;"
  expect tab.attribute(css(".is-asked-for"), "style") == "left: 61%; right: 31%;"
  expect tab.attribute(css("#mix-singer .source-guitar .range"), "style")
    == "left: 50%; right: 43%;"
}

test "each kind of fault has a word of its own, and a clean sound has none" {
  cases: List<(Str, List<(Str, Str)>, Str, List<Text>)> = [
    ("Fuzz and hiss", [], "audience .source-voice", []),
    ("Fuzz and hiss", [], "audience .source-keys", ["distorted"]),
    ("Fuzz and hiss", [("1 fader", "-9")], "audience .source-voice", ["moved"]),
    ("Fuzz and hiss", [("1 send to Aux 1", "0")], "singer .source-voice", ["ringing"]),
    ("Feedback", [], "singer .source-voice", ["howling"]),
    ("Free play", [("4 gain", "6"), ("4 fader", "10")], "audience .source-drums", ["hissing"]),
  ]

  (lesson, settings, part, words) = each(cases)
  tab = open_lesson(lesson)
  for (control, setting) in settings { tab.type("Channel {control}", setting) }
  expect tab.texts(css("#mix-{part} .fault")) == words
}
