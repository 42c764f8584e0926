// What's said before an edit or another drill ends a drill.
import test_tabs { BrowserTab, css, open_tab }
import ./editing { set_key, warnings }
import ./keyboard { KeyClock }
import ./playing { Silence, TestClock, play }
import ./speaker { Speaker }

with test_tabs, Speaker = Silence {}, KeyClock = TestClock {}

fn drill(tab: BrowserTab) -> List<Text> {
  tab.texts(css(".drill :is(h3, [aria-current] > span:first-child)"))
}

fn drill_air_dash(hits: Int) -> BrowserTab {
  tab = open_tab("/")
  tab.set_frame_rate(2)
  tab.click("Drill Air dash")
  for _ in 0..hits { play(tab, "5+x 17-x 35+c 38-c") }
  tab
}

fn ends_drill_of(link: Str) -> Text {
  "Saving will end your drill of {link} for good. It won't come back, even if you undo this edit."
}

test "the editor warns that a new window will end the drill, though she has no real attempts" {
  tab = drill_air_dash(9)
  tab.click("Edit")
  tab.type("Name of input 4", "Dodge")
  set_key(tab, 4, "v")
  expect warnings(tab) == []
  tab.type("Last frame for input 5", "24")
  expect warnings(tab) == [ends_drill_of("Air dash")]
  tab.click("Cancel")
  tab.click("Discard")
  expect drill(tab) == ["Air dash", "With its lead-in"]
}

test "another drill asks before it replaces one that has cleared a stage" {
  tab = drill_air_dash(9)
  tab.click("Drill Jump")
  expect tab.texts(css("dialog h2")) == ["End your drill of Air dash?"]
  tab.click("Keep drilling")
  expect drill(tab) == ["Air dash", "With its lead-in"]
  tab.click("Drill Jump")
  tab.click("Start the new drill")
  expect drill(tab) == ["Jump", "2 frames of slack"]
  tab.click("Drill Wall kick")
  expect tab.count(css("dialog")) == 0 and drill(tab) == ["Wall kick", "2 frames of slack"]
}
