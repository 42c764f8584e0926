// Which attempts count after inputs have been removed and added.
import test_tabs { BrowserTab, css, open_tab, wait }
import ./helpers/drilling { c_late, drill_results, open_abc, pass_drill }
import ./helpers/editing { move_down, save_edit, set_key, set_window }
import ./helpers/playing { Silence, TestClock, ledge_skip, open_with, play, scores }
import ./keyboard { KeyClock }
import ./rules/helpers { a_then, after, press }
import ./speaker { Speaker }

with test_tabs, Speaker = Silence {}, KeyClock = TestClock {}

fn remove(tab: BrowserTab, inputs: [Int]) {
  save_edit(tab, () => for input in inputs { tab.click("Remove input {input}") })
}

// The new input is this one by number, and is timed from the one before it.
fn add(tab: BrowserTab, input: Int, key: Str, earliest: Str = "10", latest: Str = "14") {
  tab.click("Add an input")
  set_key(tab, input, key)
  set_window(tab, input, earliest, latest)
}

test "an input that's added back, with no name and after a reload, brings its attempts back" {
  set_time_limit(120s)
  tab = open_tab("/")
  remove(tab, [3])
  for _ in 0..6 { ledge_skip(tab) }
  remove(tab, [4])
  wait(1s)
  tab.reload()
  expect scores(tab)[1] == "All time – 0 of 0"
  save_edit(tab, () => add(tab, 4, "x", earliest: "19", latest: "23"))
  expect scores(tab)[1] == "All time 100% 6 of 6"
}

test "two inputs that are added back one at a time bring the attempts back" {
  set_time_limit(120s)
  tab = open_tab("/")
  for _ in 0..3 { ledge_skip(tab) }
  remove(tab, [5, 3])
  save_edit(tab, () => add(tab, 4, "x", earliest: "19", latest: "23"))
  expect scores(tab)[1] == "All time – 0 of 0"
  save_edit(tab, () => {
    add(tab, 5, "x", earliest: "9", latest: "15")
    tab.type("Press or release for input 5", "release")
    tab.type("Reference for input 5", "2. Jump")
    move_down(tab, 4)
    move_down(tab, 3)
  })

  expect scores(tab)[1] == "All time 100% 3 of 3"
}

// The trick was A, B, C and D, with C late five times. It's now A, B, D and C.
fn replace_c_and_d() -> BrowserTab {
  tab = open_with(a_then([
    press("B", after(0, 10, 14)), press("C", after(1, 10, 14)), press("D", after(2, 10, 14)),
  ]))
  for _ in 0..5 { play(tab, "0+a 12+b 30+c 42+d 42-a 42-b 42-c 42-d") }
  remove(tab, [4, 3])
  save_edit(tab, () => for at, key in ["d", "c"] { add(tab, at + 3, key) })
  tab
}

fn standing(tab: BrowserTab) -> List<Text> { [scores(tab)[1]] + tab.texts(css(".coach h3")) }

test "an added input isn't blamed for a removed one's misses" {
  set_time_limit(120s)
  tab = replace_c_and_d()
  expect standing(tab) == ["All time – 0 of 0", "5 attempts to go"]
  remove(tab, [4, 3])
  save_edit(tab, () => for at, key in ["c", "d"] { add(tab, at + 3, key) })
  expect standing(tab) == ["All time 0% 0 of 5", "Press C"]
}

test "new keys alone keep what counts now, and only bring an earlier save back if nothing does" {
  set_time_limit(120s)
  (is_played, expected) = each((false, "All time 0% 0 of 5"), (true, "All time 100% 1 of 1"))
  tab = replace_c_and_d()
  if is_played { play(tab, "0+a 12+b 24+d 36+c 36-a 36-b 36-c 36-d") }
  warned = save_edit(tab, () => for at, key in ["c", "d"] { set_key(tab, at + 3, key) })
  expect warned == [] and scores(tab)[1] == expected

  // It's now the latest save with these keys.
  remove(tab, [4])
  save_edit(tab, () => add(tab, 4, "d"))
  expect scores(tab)[1] == expected
}

test "a drill's result comes back with its attempts" {
  set_time_limit(120s)
  tab = open_abc()
  c_late(tab, 5)
  pass_drill(tab, "C")
  passed = drill_results(tab)
  remove(tab, [3])
  save_edit(tab, () => add(tab, 3, "d", latest: "12"))
  expect passed.size == 1 and drill_results(tab) == []
  remove(tab, [3])
  save_edit(tab, () => {
    add(tab, 3, "c", latest: "12")
    tab.type("Name of input 3", "C")
  })

  expect drill_results(tab) == passed
}

test "two tabs that each add an input don't take them for the same one" {
  set_time_limit(120s)
  (tab, other) = (open_abc(), open_tab("/"))
  other.click("Edit")
  add(other, 4, "e")
  save_edit(tab, () => add(tab, 4, "d"))
  play(tab, "0+a 22+b 33+c 45+d 45-a 45-b 45-c 45-d")
  wait(1s)
  expect scores(tab)[1] == "All time 100% 1 of 1"
  other.click("Save")
  expect scores(other)[1] == "All time – 0 of 0"
}
