// What an input is called once its key or its edge has been changed.
import test_tabs { BrowserTab, css, open_tab }
import ./helpers/editing { save_edit, set_key }
import ./helpers/playing { Silence, TestClock, headline, open_with, play }
import ./keyboard { KeyClock }
import ./rules/helpers { a_then, after, press }
import ./rules/trick { Step }
import ./speaker { Speaker }

with test_tabs, Speaker = Silence {}, KeyClock = TestClock {}

fn names(tab: BrowserTab) -> List<Text> { tab.texts(css("#arena .name b")) }

test "a recorded input with no name is blamed by its present key" {
  set_time_limit(120s)
  tab = open_tab("/")
  tab.click("New trick")
  tab.type("Name", "Roll")
  tab.click("Record it instead")
  play(tab, "0+z 20+x 40+c 45-z 45-x 45-c")
  tab.click("Use these inputs")
  tab.click("Save")
  save_edit(tab, () => for at, key in ["c", "x"] { set_key(tab, at + 2, key) })
  for _ in 0..5 { play(tab, "0+z 25+c 45+x 50-z 50-c 50-x") }
  expect headline(tab) == "Press C was 3 frames late"
  expect tab.texts(css(".coach h3")) == ["Press C"]
  save_edit(tab, () => {
    tab.type("Press or release for input 3", "release")
    set_key(tab, 3, "z")
  })

  expect names(tab) == ["Press Z", "Press C", "Release Z"]
}

test "a name that she typed stays when its key is changed" {
  tab = open_tab("/")
  save_edit(tab, () => set_key(tab, 4, "v"))
  expect tab.texts(css("#arena .name div"))[3] == "Air dash press V"
}

type Change = new_key | flip | type_automatic | type_own | reopen

// The trick starts out as any version would have saved or shared it, with the automatic name in it.
test "after any three changes, an input has the name that she typed, or else says what it does" {
  set_time_limit(120s)
  tab = open_with(a_then([Step { ..press("A", after(0, 10, 14)), label: "Press A" }]))
  var key = "A", is_press = true, typed: Text? = none
  tab.click("Edit")
  for change in [each(Change.all), each(Change.all), each(Change.new_key, Change.flip)] {
    match change {
      :new_key => {
        key = if key == "A" { "B" } else { "A" }
        for input in [1, 2] { set_key(tab, input, key.lower_ascii()) }
      }
      :flip => {
        is_press = not is_press
        tab.type("Press or release for input 2", if is_press { "press" } else { "release" })
      }
      :type_automatic => {
        typed = none
        tab.type("Name of input 2", "{if is_press { "Press" } else { "Release" }} {key}")
      }
      :type_own => {
        typed = "Press Q"
        tab.type("Name of input 2", "Press Q")
      }
      :reopen => for button in ["Save", "Edit"] { tab.click(button) }
    }
  }

  tab.click("Save")
  expect names(tab)[1] == (typed else "{if is_press { "Press" } else { "Release" }} {key}")
}
