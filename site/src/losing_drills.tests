// What's said before an edit or another drill ends a drill.
import test_tabs { BrowserTab, css, open_tab, wait }
import ./helpers/drilling { clean, drill_air_dash, open_abc, reach_whole_trick }
import ./helpers/editing { ends_drill_of, save_edit, set_key, warnings }
import ./helpers/playing { Silence, TestClock, choose, play }
import ./keyboard { KeyClock }
import ./speaker { Speaker }

with test_tabs, Speaker = Silence {}, KeyClock = TestClock {}

fn drill(tab: BrowserTab) -> List<Text> {
  tab.texts(css(".drill :is(h3, [aria-current] > span:first-child)"))
}

test "the editor warns that a new window will end the drill, though she has no real attempts" {
  tab = drill_air_dash(hits: 9, frame_rate: 2)
  tab.click("Edit")
  tab.type("Name of input 4", "Dodge")
  set_key(tab, 4, "v")
  expect warnings(tab) == []
  tab.type("Last frame for input 5", "24")
  expect warnings(tab) == [ends_drill_of("Air dash")]
  tab.click("Cancel")
  tab.click("Discard")
  expect drill(tab) == ["Air dash", "With its lead-in"]
}

test "another drill asks before it replaces one that has cleared a stage" {
  tab = drill_air_dash(hits: 9, frame_rate: 2)
  tab.click("Drill Jump")
  expect tab.texts(css("dialog h2")) == ["End your drill of Air dash?"]
  tab.click("Keep drilling")
  expect drill(tab) == ["Air dash", "With its lead-in"]
  tab.click("Drill Jump")
  tab.click("Start the new drill")
  expect drill(tab) == ["Jump", "2 frames of slack"]
  tab.click("Drill Wall kick")
  expect tab.count(css("dialog")) == 0 and drill(tab) == ["Wall kick", "2 frames of slack"]
}

table Progress | is_unfinished: Bool | is_past_first_stage: Bool {
  no_drill     | false               | false
  two_hits     | true                | false
  second_stage | true                | true
  stepped_back | true                | false
  whole_trick  | true                | true
  passed       | false               | true
}

// The trick is A, B and C, and the drill is C's.
fn open_with_drill(progress: Progress) -> BrowserTab {
  tab = open_abc()
  if progress == :no_drill { return tab }
  tab.click("Drill C")
  for _ in 0..if progress == :two_hits { 2 } else { 3 } { play(tab, "0+b 11+c 11-b 11-c") }
  if progress == :stepped_back {
    for _ in 0..5 { play(tab, "0+b 1+c 1-b 1-c") }
  }

  if progress is :whole_trick | :passed { reach_whole_trick(tab, "C") }
  if progress == :passed { clean(tab, 3) }
  tab
}

type Edit = rename | rekey | retype | retime | change_rate | refer | remove | replace

test "the editor warns of a drill just when saving then ends one that isn't passed" {
  set_time_limit(120s)
  (progress, change) = (each(Progress.no_drill, Progress.two_hits, Progress.passed), each(Edit.all))
  tab = open_with_drill(progress)
  warned = save_edit(tab, () => match change {
    :rename => tab.type("Name of input 3", "Dodge")
    :rekey => set_key(tab, 3, "d")
    :retime => tab.type("Last frame for input 2", "25")
    :change_rate => tab.type("Frames a second", "30")
    :refer => tab.type("Reference for input 3", "1. A")
    :remove => tab.click("Remove input 3")
    :retype | :replace => {
      tab.click("Remove input 3")
      tab.click("Add an input")
      set_key(tab, 3, if change == :replace { "d" } else { "c" })
      tab.type("Last frame for input 3", "12")
    }
  })

  is_kept = change is :rename | :rekey | :retype
  expect drill(tab).is_empty() == (progress == :no_drill or not is_kept)
  expect warned.has(ends_drill_of("C")) == (progress.is_unfinished and not is_kept)
}

test "a drill of any link asks first just when the running one has stages to lose" {
  set_time_limit(120s)
  (progress, link) = (each(Progress.all), each("B", "C"))
  tab = open_with_drill(progress)
  before = drill(tab)
  tab.click("Drill {link}")
  if progress.is_unfinished and progress.is_past_first_stage {
    tab.press("escape")
    expect drill(tab) == before
    tab.click("End the drill")
    expect tab.count(css("dialog")) == 0 and drill(tab) == []
  } else {
    expect tab.count(css("dialog")) == 0 and drill(tab) == [link, "2 frames of slack"]
  }
}

test "a yes doesn't end a drill that another tab has moved on to" {
  set_time_limit(120s)
  tab = drill_air_dash(hits: 3, frame_rate: 2)
  other = open_tab("/")
  tab.click("Drill Jump")
  if each(false, true) {
    choose(other, "Triple hop")
    other.click("Drill Clip")
  } else {
    other.click("End the drill")
    other.click("Drill Wall kick")
  }

  wait(1s)
  running = drill(other)
  tab.click("Start the new drill")
  expect tab.is_visible(
    "Another tab has changed the trick or its drill, so no new drill was started."
  )
  wait(1s)
  expect running.size == 2 and drill(tab) == running and drill(other) == running
}
