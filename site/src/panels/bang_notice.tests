import random
import test_tabs { BrowserTab, css, role, wait }
import ../rules/band { Listener }
import ../testing/page_steps { open_lesson, press_all }

with test_tabs

fn marked(tab: BrowserTab) -> List<Listener> {
  Listener.all.filter(listener => tab.texts(css("#speaker-{listener.name} .bang")).has("BANG"))
}

test "a bang is written on its speakers and told of, until the volunteer does something else" {
  tab = open_lesson("Free play")
  tab.click("Channel 5 48V")
  expect marked(tab) == [] and tab.count(css(".toast")) == 0
  tab.click("Channel 2 48V")
  expect marked(tab) == [:audience, :singer, :keyboardist]
  expect tab.has_text(css(".toast"), "Bang for the audience, Mara and Theo! You switched 48V off")
  tab.click(each("Undo", "Reset", "Channel 2 mute", "More me"))
  expect marked(tab) == [] and tab.count(css(".toast")) == 0
}

test "a second bang has its own notice, whether or not the first has gone" {
  tab = open_lesson("Free play")
  tab.click("Channel 2 48V")
  wait(each(1s, 30s))
  tab.click("Channel 2 48V")
  expect tab.count(css(".toast")) == 1 and tab.has_text(css(".toast"), "You switched 48V on")
}

test "an old bang doesn't come back with a knob that's put back, or with a cable that is" {
  tab = open_lesson("Free play")
  tab.click("Channel 2 48V")
  for gain in ["41", "40"] { tab.type("Channel 1 gain", gain) }
  press_all(tab, ["Voice cable", "Socket 1: Voice"])
  expect marked(tab) == [] and tab.count(css(".toast")) == 0
}

test "a bang isn't announced again on coming back to the desk, but the next one is" {
  tab = open_lesson("Free play")
  for button in ["Channel 2 48V", "OK"] { tab.click(button) }
  for detour in [["Debrief", "Back to the desk"], ["More me", "Free play"]] {
    for button in detour { tab.click(button) }
    expect tab.count(css(".toast")) == 0 and marked(tab) == [:audience, :singer, :keyboardist]
  }

  tab.click("Channel 2 48V")
  expect tab.has_text(css(".toast"), "You switched 48V on")
}

type Doing = bang | quiet_move | undo | dismiss | linger | ask | look_at_debrief | change_lesson

// Each run is long, since opening a page takes far longer than a step.
test "whatever is done, a notice shows only from its bang until it's dismissed, old or left" {
  set_time_limit(3m)
  tab = open_lesson("Free play")
  var generator = random.new(u32(each(0..4))), has_notice = false

  // Whether the latest act banged, here and in the other lesson.
  var is_written = false, is_written_elsewhere = false, lessons = ("Free play", "More me")
  for _ in 0..40 {
    doing = if generator.below(4) == 0 { Doing.bang } else { Doing.all[generator.below(8)] }
    match doing {
      :bang => tab.click("Channel 2 48V")
      :quiet_move => tab.click("Channel 5 mute")
      :undo => if tab.is_enabled("Undo") { tab.click("Undo") }
      :dismiss => if has_notice { tab.press_in("OK", "enter") }
      :linger => wait(11s)
      :ask => if tab.is_visible("How’s that?") { tab.click("How’s that?") }
      :look_at_debrief => for button in ["Debrief", "Back to the desk"] { tab.click(button) }
      :change_lesson => {
        tab.click(lessons.1)
        lessons = (lessons.1, lessons.0)
        (is_written, is_written_elsewhere) = (is_written_elsewhere, is_written)
      }
    }

    if doing != :ask { has_notice = doing == :bang }
    if doing is :bang | :quiet_move | :undo { is_written = doing == :bang }
    expect tab.count(css(".toast")) == if has_notice { 1 } else { 0 }
    expect marked(tab).is_empty() != is_written
  }
}

// Scrolls the page until there's this much room under a control.
fn scroll_near_foot(tab: BrowserTab, control: Str, height: Int, room: Int) {
  tab.focus(control)
  box = tab.bounding_box(control)
  tab.scroll_by(css("html"), 0.0, box.y + box.height + F64(room - height))
}

fn is_notice_covered(tab: BrowserTab) -> Bool {
  notice = tab.bounding_box(css(".toast"))
  tab.is_visible(role(:tooltip)) and tab.bounding_box(role(:tooltip)).overlaps(notice)
}

test "on a phone, the tip of a button at the foot of the screen leaves its notice readable" {
  set_time_limit(2m)
  tab = open_lesson("Free play")
  tab.resize(390, 800)
  scroll_near_foot(tab, "Channel 2 48V", 800, 0)
  tab.point_at("Channel 2 48V", 24, 16)
  tab.pointer_down()
  tab.pointer_up()
  wait(1s)

  // A real notice slides in across the pointer, which brings the tip back as this does.
  tab.point_at("Channel 1 48V", 24, 16)
  tab.point_at("Channel 2 48V", 24, 16)
  wait(1s)
  expect tab.texts(css(".toast span"))
    == ["Bang for the audience, Mara and Theo! You switched 48V off with channel 2 open."]
  expect not is_notice_covered(tab)
  tab.press("f8")
  tab.press("enter")
  tab.point_at("Channel 1 48V", 24, 16)
  wait(1s)
  expect tab.texts(role(:tooltip)) == ["Powers a condenser microphone"]
}

test "wherever a tip is, it shows just when it's clear of the notice" {
  set_time_limit(3m)
  (width, height, control) = each(
    (390, 800, "Channel 3 mute"),
    (390, 800, "Channel 5 gain"),
    (844, 300, "Undo"),
    (1024, 768, "Aux 3 post-fader"),
    (1024, 768, "Channel 1 48V"),
  )

  tab = open_lesson("Free play")
  tab.resize(width, height)
  tab.press_in("Channel 2 48V", "enter")
  notice = tab.bounding_box(css(".toast"))
  for room in 0..=150 by 30 {
    // Each bang has ten seconds of its own.
    tab.press_in("Channel 2 48V", "enter")
    rest_on(tab, control, height, room)
    is_shown = tab.is_visible(role(:tooltip))
    expect not is_notice_covered(tab)

    wait(11s)
    rest_on(tab, control, height, room)
    expect is_shown != tab.bounding_box(css(".floating-panel")).overlaps(notice)
  }
}

// Gives a control the keyboard's focus for long enough to bring up its tip.
fn rest_on(tab: BrowserTab, control: Str, height: Int, room: Int) {
  scroll_near_foot(tab, control, height, room)
  tab.press("tab")
  tab.press("shift+tab")
  wait(1s)
}
