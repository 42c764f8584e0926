import test_tabs { BrowserTab, css, wait }
import ../helpers/drilling {
  b_late, c_late, clean, drill_results, figures, leave_drill, open_abc, pass_drill,
  reach_whole_trick, whole,
}
import ../helpers/playing { Silence, TestClock, headline, percent, play }
import ../keyboard { KeyClock }
import ../speaker { Speaker }

with test_tabs, Speaker = Silence {}, KeyClock = TestClock {}

fn standings(tab: BrowserTab) -> List<Text> { drill_results(tab).map(cells => cells[3]) }

test "a passed drill has a result, which follows its retest and then stays as it is" {
  set_time_limit(120s)
  tab = open_abc()
  c_late(tab, 30)
  expect drill_results(tab) == []
  pass_drill(tab, "C")
  (drill, before) = ("C Mar 1, 2027 · took 12 attempts", "30 of 30 failed 3.0 late, ±0.0")
  expect drill_results(tab)
    == [[drill, before, "0 of 0 failed bias needs 5 inputs", "Retest: 0 of 20"]]
  b_late(tab, 4)
  expect drill_results(tab)
    == [[drill, before, "0 of 4 failed bias needs 5 inputs", "Retest: 4 of 20"]]
  leave_drill(tab)
  b_late(tab, 4)
  expect drill_results(tab) == [[drill, before, "0 of 8 failed no bias, ±0.0", "Retest: 8 of 20"]]
  clean(tab, 10)
  for times in [2, 10] {
    c_late(tab, times)
    expect drill_results(tab) == [[drill, before, "2 of 20 failed no bias, ±0.0", "Better"]]
  }

  tab.click("Drill C")
  expect standings(tab) == ["Better"]
}

test "a complete retest gets its verdict" {
  set_time_limit(120s)
  (failed, landed, failed_after, verdict) = each(
    (12, 18, 4, "Better"),
    (12, 18, 5, "No clear gain"),
    (4, 0, 0, "Too few to compare"),
    (0, 30, 0, "No clear gain"),
  )
  tab = open_abc()
  c_late(tab, failed)
  clean(tab, landed)
  pass_drill(tab, "C")
  c_late(tab, failed_after)
  clean(tab, 20 - failed_after)
  expect standings(tab) == [verdict]
}

test "a retest counts only the attempts that reach its link" {
  set_time_limit(120s)
  tab = open_abc()
  c_late(tab, 30)
  pass_drill(tab, "C")
  play(tab, "0+a 28+b 30-a 30-b")
  wait(2s)
  expect standings(tab) == ["Retest: 0 of 20"] and figures(tab)[1] == "– – 0 of 1 since its drill"
  for (script, news) in [
    ("0+a 22+b 30-a 30-b", "C never came"),
    ("0+a 1-a", "False start, not counted"),
  ] {
    play(tab, script)
    wait(5s)
    expect headline(tab) == news
    expect drill_results(tab)[0][2..] == ["1 of 1 failed bias needs 5 inputs", "Retest: 1 of 20"]
    expect figures(tab)[1] == "– – 1 of 2 since its drill"
  }
}

test "a retest goes on through another link's drill, and is cut short by its own link's" {
  set_time_limit(120s)
  tab = open_abc()
  whole(tab, 30, 22, 17)
  pass_drill(tab, "C")
  expect tab.texts(css(".drill li"))[0] == "5 frames of slack 5–17 f"
  clean(tab, 5)
  pass_drill(tab, "B")
  expect drill_results(tab).map(cells => (cells[0], cells[3])) == [
    ("B Mar 1, 2027 · took 12 attempts", "Retest: 0 of 20"),
    ("C Mar 1, 2027 · took 21 attempts", "Retest: 8 of 20"),
  ]
  tab.click("Drill C")
  expect tab.texts(css(".drill li"))[0] == "2 frames of slack 8–14 f"
  tab.click("End the drill")
  clean(tab, 1)
  expect drill_results(tab).map(cells => cells[1..].list()) == [
    ["0 of 30 failed no bias, ±0.0", "0 of 1 failed bias needs 5 inputs", "Retest: 1 of 20"],
    ["30 of 30 failed 6.0 late, ±0.0", "0 of 8 failed no bias, ±0.0", "Cut short"],
  ]
  expect figures(tab)[1] == "none ±0.0 0 of 9 since its drill"
}

test "a second drill's before is what came since the first, and has none of its own attempts" {
  set_time_limit(120s)
  tab = open_abc()
  c_late(tab, 3)
  pass_drill(tab, "C")
  whole(tab, 5, 22, 9)
  tab.click("Drill C")
  reach_whole_trick(tab, "C")
  c_late(tab, 2)
  clean(tab, 3)
  expect drill_results(tab)[0] == [
    "C Mar 1, 2027 · took 14 attempts",
    "5 of 5 failed 2.0 early, ±0.0",
    "0 of 0 failed bias needs 5 inputs",
    "Retest: 0 of 20",
  ]
  expect drill_results(tab)[1][2..] == ["5 of 5 failed 2.0 early, ±0.0", "Cut short"]
}

test "a drill that's ended early has no result" {
  tab = open_abc()
  tab.click("Drill C")
  reach_whole_trick(tab, "C")
  clean(tab, 2)
  tab.click("End the drill")
  clean(tab, 1)
  expect tab.count(css(".drill-results")) == 0
}

test "the newest result plots before and after on one scale" {
  set_time_limit(120s)
  tab = open_abc()
  pass_drill(tab, "B")
  c_late(tab, 1)
  pass_drill(tab, "C")
  whole(tab, 1, 22, 10)
  expect tab.texts(css(".drill-results figcaption b")) == ["C"]

  // The axis reaches 6 frames each way.
  expect percent(tab, "[aria-label=Before] .dot.late", "left").is_near(75.0, 0.5)
  expect percent(tab, "[aria-label=After] .dot.hit", "left").is_near(41.67, 0.5)
  expect tab.name_of(css("[aria-label=Before] .spread")) == "0 early, 3 in the window, 1 late"
  expect tab.name_of(css("[aria-label=After] .spread")) == "0 early, 1 in the window, 0 late"
}
