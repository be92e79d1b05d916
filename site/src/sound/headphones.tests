import test_tabs { css, open_tab }

test "the headphones go to whoever is being followed" with test_tabs {
  set_time_limit(2m)
  tab = open_tab("/")

  // Measuring something moves the test to a real browser, which has Web Audio.
  _ = tab.bounding_box(css("h1"))
  tab.click("Free play")
  tab.click("Listen")
  tab.click("Follow Keys to Dev")
  tab.click("Listening as Dev")
  expect tab.is_visible("Listen")
}

// A panic in the thump would undo the move.
test "a real browser plays the thump, and the move is still made" with test_tabs {
  set_time_limit(2m)
  tab = open_tab("/")
  _ = tab.bounding_box(css("h1"))
  for button in ["Free play", "Listen", "Channel 2 48V"] { tab.click(button) }
  expect tab.is_visible("Listening as Audience")
  expect tab.has_text(css(".toast"), "Bang for the audience")
}
