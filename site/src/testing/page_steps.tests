// The steps that the tests of the page share.
import test_tabs { BrowserTab, css, open_tab }

pub fn open_lesson(title: Str) -> BrowserTab {
  tab = open_tab("/")
  tab.click(title)
  tab
}

// This uses the keyboard, since a click on the stage would move the test to a real browser.
pub fn press_all(tab: BrowserTab, buttons: [Str]) {
  for button in buttons { tab.press_in(button, "enter") }
}

pub fn plug(tab: BrowserTab, cable: Str, empty_socket: Str) {
  press_all(tab, ["{cable} cable", "Socket {empty_socket}: empty"])
}

pub fn accept_and_go_on(tab: BrowserTab) {
  tab.click("How’s that?")
  tab.click("Next request")
}

pub fn skip_requests(tab: BrowserTab, count: Int) {
  for _ in 0..count {
    tab.click("Skip")
    tab.click("Skip it")
  }
}

// What's said about the signal that's being followed.
pub fn remarks(tab: BrowserTab) -> Text { tab.texts(css(".remarks p")).join(" / ") }
