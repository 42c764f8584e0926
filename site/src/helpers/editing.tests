// Helpers for the tests that use the editor.
import test_tabs { BrowserTab, css }

pub fn set_key(tab: BrowserTab, input: Int, key: Str) {
  tab.click("Key for input {input}")
  tab.press(key)
}

pub fn set_window(tab: BrowserTab, input: Int, earliest: Str, latest: Str) {
  tab.type("First frame for input {input}", earliest)
  tab.type("Last frame for input {input}", latest)
}

pub fn move_down(tab: BrowserTab, input: Int) {
  tab.press_in(css("dialog li:nth-child({input}) > button"), "space")
  tab.press("down")
  tab.press("space")
}

pub fn warnings(tab: BrowserTab) -> List<Text> { tab.texts(css("dialog .warning")) }

// Makes an edit and saves it. Returns what the editor warned of.
pub fn save_edit(tab: BrowserTab, change: fn()) -> ignorable List<Text> {
  tab.click("Edit")
  change()
  warned = warnings(tab)
  tab.click("Save")
  expect tab.count(css("dialog")) == 0
  warned
}

pub fn ends_drill_of(link: Str) -> Text {
  "Saving will end your drill of {link} for good. It won't come back, even if you undo this edit."
}
