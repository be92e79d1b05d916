import test_tabs { BrowserTab, css, open_tab, role, wait }
import ../rules/band { Listener }

with test_tabs

fn marked(tab: BrowserTab) -> List<Listener> {
  Listener.all.filter(listener => tab.texts(css("#speaker-{listener.name} .bang")).has("BANG"))
}

fn open_free_play() -> BrowserTab {
  tab = open_tab("/")
  tab.click("Free play")
  tab
}

test "a bang is written on its speakers and told of, until the volunteer does something else" {
  tab = open_free_play()
  tab.click("Channel 5 48V")
  expect marked(tab) == [] and tab.count(css(".toast")) == 0
  tab.click("Channel 2 48V")
  expect marked(tab) == [:audience, :singer, :keyboardist]
  expect tab.has_text(css(".toast"), "Bang for the audience, Mara and Theo! You switched 48V off")
  tab.click(each("Undo", "Reset", "Channel 2 mute", "More me"))
  expect marked(tab) == [] and tab.count(css(".toast")) == 0
}

test "a second bang has its own notice, whether or not the first has gone" {
  tab = open_free_play()
  tab.click("Channel 2 48V")
  wait(each(1s, 30s))
  tab.click("Channel 2 48V")
  expect tab.count(css(".toast")) == 1 and tab.has_text(css(".toast"), "You switched 48V on")
}

test "an old bang doesn't come back with a knob that's put back, or with a cable that is" {
  tab = open_free_play()
  tab.click("Channel 2 48V")
  for gain in ["41", "40"] { tab.type("Channel 1 gain", gain) }
  for button in ["Voice cable", "Socket 1: Voice"] { tab.press_in(button, "enter") }
  expect marked(tab) == [] and tab.count(css(".toast")) == 0
}

test "a bang isn't announced again on coming back to the desk, but the next one is" {
  tab = open_free_play()
  for button in ["Channel 2 48V", "OK"] { tab.click(button) }
  for detour in [["Debrief", "Back to the desk"], ["More me", "Free play"]] {
    for button in detour { tab.click(button) }
    expect tab.count(css(".toast")) == 0 and marked(tab) == [:audience, :singer, :keyboardist]
  }

  tab.click("Channel 2 48V")
  expect tab.has_text(css(".toast"), "You switched 48V on")
}

// Scrolls the page until there's this much room under a control.
fn scroll_near_foot(tab: BrowserTab, control: Str, height: Int, room: Int) {
  tab.focus(control)
  box = tab.bounding_box(control)
  tab.scroll_by(control, 0.0, box.y + box.height + F64(room - height))
}

fn is_notice_covered(tab: BrowserTab) -> Bool {
  notice = tab.bounding_box(css(".toast"))
  tab.is_visible(role(:tooltip)) and tab.bounding_box(role(:tooltip)).overlaps(notice)
}

test "on a phone, the tip of a button at the foot of the screen leaves its notice readable" {
  set_time_limit(2m)
  tab = open_free_play()
  tab.resize(390, 800)
  scroll_near_foot(tab, "Channel 2 48V", 800, 0)
  tab.point_at("Channel 2 48V", 24, 16)
  tab.pointer_down()
  tab.pointer_up()
  wait(1s)

  // A real notice slides in across the pointer, which brings the tip back as this does.
  tab.point_at("Channel 1 48V", 24, 16)
  tab.point_at("Channel 2 48V", 24, 16)
  wait(1s)
  expect tab.texts(css(".toast span"))
    == ["Bang for the audience, Mara and Theo! You switched 48V off with channel 2 open."]
  expect not is_notice_covered(tab)
  tab.press("f8")
  tab.press("enter")
  tab.point_at("Channel 1 48V", 24, 16)
  wait(1s)
  expect tab.texts(role(:tooltip)) == ["Powers a condenser microphone"]
}
