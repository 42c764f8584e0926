// What an input is called once its key or its edge has been changed.
import test_tabs { BrowserTab, css, open_tab }
import ./editing { save_edit, set_key }
import ./keyboard { KeyClock }
import ./playing { Silence, TestClock, headline, play }
import ./speaker { Speaker }

with test_tabs, Speaker = Silence {}, KeyClock = TestClock {}

fn names(tab: BrowserTab) -> List<Text> { tab.texts(css("#arena .name b")) }

test "a recorded input with no name is blamed by its present key" {
  set_time_limit(120s)
  tab = open_tab("/")
  tab.click("New trick")
  tab.type("Name", "Roll")
  tab.click("Record it instead")
  play(tab, "0+z 20+x 40+c 45-z 45-x 45-c")
  tab.click("Use these inputs")
  tab.click("Save")
  _ = save_edit(tab, () => for at, key in ["c", "x"] { set_key(tab, at + 2, key) })
  for _ in 0..5 { play(tab, "0+z 25+c 45+x 50-z 50-c 50-x") }
  expect headline(tab) == "Press C was 3 frames late"
  expect tab.texts(css(".coach h3")) == ["Press C"]
  _ = save_edit(tab, () => {
    tab.type("Press or release for input 3", "release")
    set_key(tab, 3, "z")
  })

  expect names(tab) == ["Press Z", "Press C", "Release Z"]
}

test "a name that she typed stays when its key is changed" {
  tab = open_tab("/")
  _ = save_edit(tab, () => set_key(tab, 4, "v"))
  expect tab.texts(css("#arena .name div"))[3] == "Air dash press V"
}
