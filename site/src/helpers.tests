// Steps and questions that the page tests share.
import test_tabs { BrowserTab, css }

pub fn due(tab: BrowserTab) -> Text { tab.texts(css(".due dd")).join(" and ") }

// Presses keys wherever the focus is, so that a test notices if it's lost.
pub fn press_keys(tab: BrowserTab, keys: Str) {
  for key in keys.words() { tab.press(key) }
}

pub fn issue(tab: BrowserTab) {
  tab.click("Issue")
  tab.click("Issue and freeze")
}
