import test_tabs { BrowserTab, css, open_tab }
import ./lessons/lesson { Lesson }
import ./testing/page_steps { accept_and_go_on, open_lesson, plug }

with test_tabs

fn send_to_hall(tab: BrowserTab, cable: Str, channel: Str, gain: Str) {
  plug(tab, cable, channel)
  tab.type("Channel {channel} gain", gain)
  tab.click("Channel {channel} to Main")
  tab.type("Channel {channel} fader", "-10")
}

// This uses other sockets than the hints suggest, since any will do.
fn meet_first_sounds_requests(tab: BrowserTab) {
  plug(tab, "Voice", "5")
  tab.type("Channel 5 gain", "40")
  accept_and_go_on(tab)

  plug(tab, "Hall", "Main")
  tab.press_in("Power to the hall speakers", "enter")
  tab.click("Channel 5 to Main")
  tab.type("Channel 5 fader", "-4")
  accept_and_go_on(tab)

  plug(tab, "Mara", "Aux 2")
  tab.press_in("Power to Mara’s wedge", "enter")
  tab.type("Channel 5 send to Aux 2", "-6")
  accept_and_go_on(tab)

  tab.click("Channel 1 48V")
  send_to_hall(tab, "Guitar", "1", "34")
  accept_and_go_on(tab)

  send_to_hall(tab, "Keys", "2", "16")
  send_to_hall(tab, "Drums", "3", "26")
  tab.click("How’s that?")
}

fn play_first_sound(tab: BrowserTab) {
  meet_first_sounds_requests(tab)
  tab.click("Finish")
}

test "the first request in README.md runs as it's shown" {
  set_time_limit(2m)
  tab = open_lesson("More me")
  expect tab.texts(css(".to-do")) == ["Voice → Dev: −8 to −4"]
  tab.point_at(css(`[aria-label="Channel 1"] .bus-aux3 .slider`), 20, 20)
  tab.pointer_down()
  tab.pointer_up()
  expect tab.value("Channel 1 send to Aux 3") == "-12"
  for _ in 0..6 { tab.press("up") }
  expect tab.value("Channel 1 send to Aux 3") == "-6" and tab.texts(css(".to-do")) == []
  tab.click("How’s that?")
  expect tab.has_text(css(".answer"), "That’s it, thank you!")
  tab.click("Next request")
  expect tab.is_visible("Mara · request 2 of 5")
}

test "the first lesson is played to three stars, and a reload opens the second" {
  set_time_limit(2m)
  tab = open_tab("/")
  play_first_sound(tab)
  expect tab.is_visible("5 of 5 requests met") and tab.count(css(".is-earned")) == 3
  tab.reload()
  expect tab.texts(css(".best")) == ["★★★"] and tab.is_visible("Dev · request 1 of 5")
}

test "a worse run shows its own stars, and the best are kept" {
  set_time_limit(2m)
  tab = open_tab("/")
  play_first_sound(tab)
  tab.click("Start this lesson again")
  tab.click("How’s that?")
  play_first_sound(tab)
  expect tab.texts(css(".stars li:not(.is-earned)")) == ["…and each at the first asking"]
  tab.click("Next: More me")
  expect tab.texts(css(".best")) == ["★★★"] and tab.is_visible("Dev · request 1 of 5")
}

test "a refusal after a request has been accepted costs no star" {
  set_time_limit(2m)
  tab = open_tab("/")
  meet_first_sounds_requests(tab)
  for button in ["Channel 2 mute", "How’s that?"] { tab.click(button) }
  expect tab.has_text(css(".answer"), "I can’t hear the keys at all.")
  for button in ["Channel 2 mute", "How’s that?", "Finish"] { tab.click(button) }
  expect tab.count(css(".is-earned")) == 3
}

test "the stars are kept once the last request is met, even if Finish is never pressed" {
  set_time_limit(2m)
  tab = open_tab("/")
  meet_first_sounds_requests(tab)
  tab.click("More me")
  tab.reload()
  expect tab.texts(css(".best")) == ["★★★"]
}

test "a reload asks before it loses a lesson that's under way" {
  tab = open_tab("/")
  tab.type("Channel 1 gain", "40")
  tab.reload()
  expect tab.browser_messages() == ["Leave site?"]
}

test "starting a lesson again asks before it loses the one that's under way" {
  tab = open_tab("/")
  tab.type("Channel 1 gain", "40")
  tab.click("Debrief")
  tab.click("Start this lesson again")
  expect tab.is_visible("Start this lesson again?")
  tab.click("Cancel")
  expect tab.is_visible("Channel 1 gain 0 → +40")
  tab.click("Start this lesson again")
  tab.click("Start again")
  expect tab.value("Channel 1 gain") == "0"
}

test "wherever a lesson has got to, it's dropped unasked only if it's untouched or over" {
  set_time_limit(2m)
  skip: List<Str> = ["Skip", "Skip it"]
  cases: List<(Str, List<Str>, Bool)> = [
    ("Lost signals", [], false),
    ("Lost signals", ["Channel 3 mute"], true),
    ("Lost signals", ["Channel 3 mute", "Reset"], true),
    ("Lost signals", ["Channel 3 mute", "Undo"], false),
    ("Lost signals", ["Channel 2 48V", "Undo"], true),
    ("Lost signals", ["Channel 3 mute", "How’s that?", "Next request"], true),
    ("Fuzz and hiss", skip, true),
    ("Fuzz and hiss", skip + skip + skip, false),
    ("Free play", ["Main mute", "How’s that?"], true),
    ("Free play", ["Main mute", "How’s that?", "Finish"], false),
  ]

  (lesson, buttons, is_under_way) = each(cases)
  tab = open_lesson(lesson)
  for button in buttons { tab.click(button) }
  leaves_the_page = each(true, false)
  if leaves_the_page {
    tab.click("More me")
    tab.reload()
    expect tab.browser_messages().has("Leave site?") == is_under_way
  } else {
    if tab.count(css(".debrief")) == 0 { tab.click("Debrief") }
    tab.click("Start this lesson again")
    expect tab.is_visible("Start this lesson again?") == is_under_way
  }
}

test "free play has a debrief, and no stars" {
  tab = open_lesson("Free play")
  tab.click("Main mute")
  tab.click("How’s that?")
  tab.click("Finish")
  expect tab.is_visible("Main mute on") and tab.count(css(".best, .stars")) == 0
}

test "the page opens at the first lesson with no star, or else at free play" {
  (gig_night, title) = each(("", "Gig night"), (`,"gig_night":1`, "Free play"))
  others =
    `"first_sound":1,"more_me":2,"lost_signals":3,"fuzz_and_hiss":1,"feedback":1,"gremlins":1`
  tab = open_tab("/")
  tab.store(:local, "sound-check-progress", "\{\"stars\":\{{others}{gig_night}}}")
  tab.reload()
  expect tab.texts(css(".top [aria-selected=true]")) == [title]
}

test "progress that can't be read is ignored" {
  tab = open_tab("/")
  tab.store(:local, "sound-check-progress", `{"stars":{"first_sound":99}}`)
  tab.reload()
  expect tab.count(css(".best")) == 0 and tab.is_visible("Mara · request 1 of 5")
}

test "every tip on the page is on something that the keyboard can reach" {
  tab = open_tab("/")
  if each(false, true) { tab.click("Debrief") }

  // A slider has its tip twice, since the mouse and the keyboard work different parts of it.
  reachable = css("button[data-tip], input[data-tip], .slider[data-tip]:has(input[data-tip])")
  expect tab.count(reachable) > 0 and tab.count(css("[data-tip]")) == tab.count(reachable)
}

test "the guide opens and closes" {
  tab = open_tab("/")
  tab.click("Guide")
  expect tab.is_visible("What can go wrong") and tab.is_visible("Bang")
  expect tab.has_text(css(".guide"), "Undo takes back your latest move")
  tab.press("escape")
  expect not tab.is_visible("What can go wrong")
}

test "the desk and the debrief fit a phone, a tablet and a laptop" {
  set_time_limit(2m)
  tab = open_tab("/")
  for width in [360, 800, 1280] {
    tab.resize(width, 800)
    expect not tab.overflows_horizontally(css("html"))
    tab.click("Debrief")
    expect not tab.overflows_horizontally(css("html"))
    tab.click("Back to the desk")
  }
}

test "with every star earned, a laptop has the lessons on one row, and the whole desk in view" {
  set_time_limit(2m)
  tab = open_tab("/")
  tab.resize(1366, 768)
  saved = Lesson.all.filter(it => it.has_stars).map(it => "\"{it.name}\":3").join(",")
  tab.store(:local, "sound-check-progress", "\{\"stars\":\{{saved}}}")
  tab.reload()
  expect tab.texts(css(".best")) == List.filled(7, "★★★")

  // The Listen button grows when it's pressed, and leaves the lessons less room.
  for button in ["Gig night 3 stars", "Free play", "Listen"] {
    tab.click(button)
    tops = List.filled_by(8, it => tab.bounding_box(css(".top [role=tab]:nth-child({it + 1})")).y)
    desk = tab.bounding_box(css(".desk"))
    expect tops.all(top => top == tops[0]) and desk.y + desk.height <= 768.0
    expect not tab.overflows_horizontally(css("html"))
  }
}

test "random clicks and reloads break nothing" {
  set_time_limit(3m)
  tab = open_lesson("Gremlins")
  tab.run_random_steps(60)
}
