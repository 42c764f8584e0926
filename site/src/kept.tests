// What becomes of results, retests and fresh starts outside of play.
import test_tabs { BrowserTab, css, open_tab, wait }
import ./helpers/drilling {
  b_late, c_late, clean, drill_results, figures, finding, leave_drill, open_abc, pass_drill,
  reach_whole_trick,
}
import ./helpers/editing { save_edit, set_key }
import ./helpers/old_saves { store_old_drill }
import ./helpers/playing { Silence, TestClock, play, scores }
import ./keyboard { KeyClock }
import ./speaker { Speaker }

with test_tabs, Speaker = Silence {}, KeyClock = TestClock {}

fn erase(tab: BrowserTab) {
  tab.click("More")
  tab.click("Erase its attempts")
  expect tab.has_text(
    css("dialog"),
    "That also erases its drill results, retests and fresh starts, and the “before” of a drill that's under way.",
  )
  tab.click("Erase")
}

test "a result outlasts a reload and a new name, is set aside with its attempts, and is erased with them" {
  set_time_limit(120s)
  tab = open_abc()
  c_late(tab, 30)
  pass_drill(tab, "C")
  leave_drill(tab)
  b_late(tab, 8)
  clean(tab, 10)
  c_late(tab, 12)
  rest: List<Text> = ["30 of 30 failed 3.0 late, ±0.0", "2 of 20 failed no bias, ±0.0", "Better"]
  better = [["C Mar 1, 2027 · took 12 attempts"] + rest]
  wait(1s)
  tab.reload()
  expect drill_results(tab) == better and drill_results(open_tab("/")) == better
  save_edit(tab, () => tab.type("Last frame for input 3", "13"))
  expect drill_results(tab) == []
  save_edit(tab, () => tab.type("Last frame for input 3", "12"))
  expect drill_results(tab) == better
  save_edit(tab, () => tab.type("Name of input 3", "Dodge"))
  expect drill_results(tab) == [["Dodge Mar 1, 2027 · took 12 attempts"] + rest]
  erase(tab)
  c_late(tab, 5)
  wait(1s)
  tab.reload()
  expect drill_results(tab) == [] and figures(tab)[1] == "3.0 late ±0.0 5 of 5"
  expect finding(tab)[..2]
    == ["Dodge", "It failed 5 of your last 5 attempts, and was the only fault in 5."]
}

test "a retest that's set aside isn't touched by the other trick's play or drills" {
  set_time_limit(120s)
  tab = open_abc()
  pass_drill(tab, "C")
  clean(tab, 2)
  save_edit(tab, () => tab.type("Last frame for input 2", "25"))
  clean(tab, 1)
  expect drill_results(tab) == [] and figures(tab)[1] == "– – 0 of 1"
  pass_drill(tab, "C")
  expect drill_results(tab).size == 1
  save_edit(tab, () => tab.type("Last frame for input 2", "24"))
  save_edit(tab, () => set_key(tab, 3, "d"))
  play(tab, "0+a 22+b 33+d 33-a 33-b 33-d")
  expect drill_results(tab).map(cells => cells[3]) == ["Retest: 3 of 20"]
  expect figures(tab)[1] == "– – 0 of 3 since its drill"
}

test "erasing during a drill erases its before, but not how many attempts it took" {
  set_time_limit(120s)
  tab = open_abc()
  c_late(tab, 5)
  tab.click("Drill C")
  reach_whole_trick(tab, "C")
  for _ in 0..2 {
    clean(tab, 1)
    erase(tab)
  }

  clean(tab, 1)
  expect drill_results(tab)[0][..2]
    == ["C Mar 1, 2027 · took 12 attempts", "0 of 0 failed bias needs 5 inputs"]
}

test "two tabs share a drill and its retest, and pass it once" {
  set_time_limit(120s)
  first = open_abc()
  second = open_tab("/")
  second.set_frame_rate(2)
  c_late(first, 3)
  c_late(second, 2)
  second.click("Drill C")
  wait(1s)
  reach_whole_trick(first, "C")
  for tab in [first, second, first] { clean(tab, 1) }

  // Both tabs play the first attempt of the retest at once.
  wait(1s)
  for (key, frames) in [("a", 22), ("b", 11), ("c", 1)] {
    for tab in [first, second] { tab.key_down(key) }
    wait(Duration.from_ms(frames * 1000 / 60))
    for tab in [first, second] { tab.key_up(key) }
  }

  wait(1s)
  for tab in [first, second] {
    expect drill_results(tab) == [
      [
        "C Mar 1, 2027 · took 12 attempts",
        "5 of 5 failed 3.0 late, ±0.0",
        "0 of 2 failed bias needs 5 inputs",
        "Retest: 2 of 20",
      ],
    ]
  }

  first.click("Drill C")
  wait(1s)
  expect second.texts(css(".retests li")) == ["C Cut short"]
}

fn open_old_drill(stage: Str, year: Str = "2027") -> BrowserTab {
  tab = open_abc()
  store_old_drill(tab, stage, year)
  tab.reload()
  tab
}

// With the later year, the clock has been put back since the drill began.
test "a drill that an earlier version began gets its result and its fresh start" {
  set_time_limit(120s)
  tab = open_old_drill("whole", year: each("2027", "2031"))
  clean(tab, 3)
  expect drill_results(tab) == [
    [
      "C Mar 1, 2027 · took 12 attempts",
      "30 of 30 failed 3.0 late, ±0.0",
      "0 of 0 failed bias needs 5 inputs",
      "Retest: 0 of 20",
    ],
  ]
  expect figures(tab) == ["none ±0.0 0 of 30", "– – 0 of 0 since its drill"]
  expect scores(tab)[..2] == ["Last 30 10% 3 of 30", "All time 9% 3 of 33"]
  leave_drill(tab)
  expect finding(tab)[0] == "None yet"
  clean(tab, 1)
  tab.click("Drill C")
  tab.click("End the drill")
  clean(tab, 1)
  expect drill_results(tab)[0][1..]
    == ["30 of 30 failed 3.0 late, ±0.0", "0 of 1 failed bias needs 5 inputs", "Cut short"]
}

test "a drill that an earlier version saw passed gets neither" {
  tab = open_old_drill("passed")
  expect tab.texts(css(".drill h2")) == ["Drill passed"]
  expect figures(tab)[1] == "3.0 late ±0.0 27 of 30"
  clean(tab, 1)
  expect tab.count(css(".drill-results, .retests")) == 0
    and figures(tab)[1] == "3.0 late ±0.0 26 of 30"
}

test "with the clock put back, a drill of the edited trick doesn't undo a retest's cut" {
  set_time_limit(120s)
  tab = open_old_drill("whole", year: "2031")
  clean(tab, 4)
  tab.click("Drill C")
  save_edit(tab, () => tab.type("Last frame for input 3", "13"))
  tab.click("Drill C")
  save_edit(tab, () => tab.type("Last frame for input 3", "12"))
  expect drill_results(tab).map(cells => cells[3]) == ["Cut short"]
}
