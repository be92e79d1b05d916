import test_tabs { BrowserTab, css, open_tab, wait }
import ../rules/band { Listener }

with test_tabs

fn marked(tab: BrowserTab) -> List<Listener> {
  Listener.all.filter(listener => tab.texts(css("#speaker-{listener.name} .bang")).has("BANG"))
}

fn open_free_play() -> BrowserTab {
  tab = open_tab("/")
  tab.click("Free play")
  tab
}

test "a bang is written on its speakers and told of, until the volunteer does something else" {
  tab = open_free_play()
  tab.click("Channel 5 48V")
  expect marked(tab) == [] and tab.count(css(".toast")) == 0
  tab.click("Channel 2 48V")
  expect marked(tab) == [:audience, :singer, :keyboardist]
  expect tab.has_text(css(".toast"), "Bang for the audience, Mara and Theo! You switched 48V off")
  tab.click(each("Undo", "Reset", "Channel 2 mute", "More me"))
  expect marked(tab) == [] and tab.count(css(".toast")) == 0
}

test "a second bang has its own notice, whether or not the first has gone" {
  tab = open_free_play()
  tab.click("Channel 2 48V")
  wait(each(1s, 30s))
  tab.click("Channel 2 48V")
  expect tab.count(css(".toast")) == 1 and tab.has_text(css(".toast"), "You switched 48V on")
}

test "an old bang doesn't come back with a knob that's put back, or with a cable that is" {
  tab = open_free_play()
  tab.click("Channel 2 48V")
  for gain in ["41", "40"] { tab.type("Channel 1 gain", gain) }
  for button in ["Voice cable", "Socket 1: Voice"] { tab.press_in(button, "enter") }
  expect marked(tab) == [] and tab.count(css(".toast")) == 0
}
