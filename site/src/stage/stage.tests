import test_tabs { BrowserTab, css, open_tab }

with test_tabs

fn activities(tab: BrowserTab) -> List<Text> {
  Listener.all.map(
    listener => tab.attribute(css("#speaker-{listener.name}"), "data-activity") else ""
  )
}

test "a speaker shows when it's silent, ringing or howling, and the band wince at a howl" {
  tab = open_tab("/")
  tab.click("Free play")
  tab.click("Aux 3 mute")
  tab.type("Channel 1 send to Aux 1", "2")
  expect activities(tab) == ["playing", "ringing", "playing", "silent"]
  expect tab.count(css(".stage .mood-happy")) == 3
  tab.type("Channel 1 send to Aux 1", "3")
  expect activities(tab) == ["playing", "howling", "playing", "silent"]
  expect tab.count(css(".stage .mood-pained")) == 3
}
