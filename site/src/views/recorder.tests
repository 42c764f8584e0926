import test_tabs { BrowserTab, css, open_tab }
import ../helpers/playing { Silence, TestClock, headline, play }
import ../keyboard { KeyClock }
import ../speaker { Speaker }

with test_tabs, Speaker = Silence {}, KeyClock = TestClock {}

fn start_recording() -> BrowserTab {
  tab = open_tab("/")
  tab.click("New trick")
  tab.type("Name", "Roll")
  tab.click("Record it instead")
  tab
}

test "a trick that's recorded can be landed by playing it the same way" {
  tab = start_recording()
  tab.click("Time the releases too")
  play(tab, "0+a 20+space 26-space")
  tab.key_repeat("a")
  tab.key_up("a")
  expect tab.texts(css(".caps kbd")) == ["A", "Space", "Space", "A"]
  tab.click("Use these inputs")
  tab.click("Remove input 4")
  tab.click("Save")
  expect tab.texts(css(".link-name"))
    == ["Press Space 18–22 after Press A", "Release Space 4–8 after Press Space"]
  play(tab, "0+a 20+space 26-space")
  expect headline(tab) == "Landed!"
}

test "starting over forgets what was played" {
  tab = start_recording()
  play(tab, "0+a 5-a 10+b 15-b")
  tab.click("Start over")
  expect tab.is_disabled("Use these inputs")
  play(tab, "0+c 5-c 10+d 15-d")
  expect tab.texts(css(".caps kbd")) == ["C", "D"]
}

test "going back leaves the draft as it was" {
  tab = open_tab("/")
  tab.click("Edit")
  tab.click("Record it instead")
  play(tab, "0+a 5-a 10+b 15-b")
  tab.click("Back")
  expect tab.texts(css(".choose")) == ["→", "X", "X", "C", "X"]
}

test "a key that was already down when the recording began isn't recorded" {
  tab = open_tab("/")
  tab.click("New trick")
  tab.key_down("shift")
  tab.click("Record it instead")
  tab.key_repeat("shift")
  tab.key_up("shift")
  play(tab, "0+a 5-a")
  expect tab.texts(css(".caps kbd")) == ["A"]
}
