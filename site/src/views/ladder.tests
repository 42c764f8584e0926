import test_tabs { BrowserTab, css, open_tab, wait }
import ../helpers/drilling { dash_alone, drill_air_dash, drill_results }
import ../helpers/playing {
  Silence, TestClock, choose, headline, ledge_skip, open_with, percent, play, results, scores, tap,
}
import ../keyboard { KeyClock }
import ../rules/helpers { one_frame }
import ../speaker { Speaker }

with test_tabs, Speaker = Silence {}, KeyClock = TestClock {}

fn current_rung(tab: BrowserTab) -> Text { tab.texts(css(".drill [aria-current]")).join("") }

test "the weakest link's drill begins wide enough for the way that it's been missed" {
  tab = open_tab("/")
  for _ in 0..5 { ledge_skip(tab, dash: 4) }
  tab.click("Drill this link")
  expect tab.texts(css(".drill li")) == [
    "3 frames of slack 26–34 f",
    "2 frames of slack 27–33 f",
    "1 frame of slack 28–32 f",
    "True window 29–31 f",
    "With its lead-in 4 inputs",
    "Whole trick 5 inputs",
  ]
  expect tab.texts(css("#arena .name b")) == ["Jump", "Air dash"]
  expect results(tab) == ["start", "26–34 f"]
}

test "the window tightens, the trick is joined back on, and only then do attempts count" {
  tab = drill_air_dash()
  dash_alone(tab, 3, times: 3)
  expect headline(tab) == "Cleared! Next: 1 frame of slack"
  dash_alone(tab, 3)
  expect headline(tab) == "Air dash was 1 frame late"
  dash_alone(tab, -2, times: 3)
  expect current_rung(tab) == "True window 29–31 f"
  dash_alone(tab, 1, times: 3)
  expect results(tab) == ["start", "26–34 f", "9–15 f", "29–31 f"]
  for _ in 0..3 { ledge_skip(tab) }
  expect current_rung(tab) == "Whole trick 5 inputs"
  expect scores(tab)[1] == "All time – 0 of 0"
  expect tab.has_text(css(".uncounted"), "That leaves out 13.")

  ledge_skip(tab, kick: 4)
  for _ in 0..3 { ledge_skip(tab) }
  expect headline(tab) == "Drill passed!"
  expect scores(tab)[1] == "All time 75% 3 of 4"
  tab.click("Find the next weakest link")
  expect tab.count(css(".drill")) == 0 and tab.count(css(".coach")) == 1
}

test "a hit in a widened window isn't called a landing" {
  tab = drill_air_dash()
  dash_alone(tab, 3)
  expect headline(tab) == "Hit!"
  expect tab.name_of(css(".drill .pips")) == "1 of 3 in a row"
  expect tab.count(css(".links .dot")) == 0
}

test "five misses in a row widen the window again" {
  tab = drill_air_dash(hits: 3)
  dash_alone(tab, 8, times: 5)
  expect headline(tab) == "Back a stage: 2 frames of slack"
}

test "the chart shows each attempt against the window that it had" {
  set_time_limit(120s)
  tab = drill_air_dash(hits: 3)
  dash_alone(tab, 3)

  // The axis is 11 frames high, and the windows are 7 and then 5.
  expect tab.count(css(".try.hit")) == 3
  expect percent(tab, ".try:nth-of-type(1) .margin", "height").is_near(63.64, 0.02)
  expect percent(tab, ".try.late .margin", "height").is_near(45.45, 0.02)
  expect percent(tab, ".try.late .point", "bottom").is_near(77.27, 0.5)
  tab.click("End the drill")
  tab.click("Drill Air dash")
  expect tab.count(css(".try")) == 0
}

fn hits_and_lates(tab: BrowserTab) -> (Int, Int) {
  (tab.count(css(".try.hit")), tab.count(css(".try.late")))
}

test "the chart has just the last 40 attempts, and the result counts them all" {
  set_time_limit(120s)
  tab = open_with(one_frame)
  tab.set_frame_rate(2)
  tab.click("Drill B")
  tap(tab, "a b", [400])
  for _ in 0..39 { tap(tab, "a b", [600]) }
  expect hits_and_lates(tab) == (1, 39)
  tap(tab, "a b", [600])
  expect hits_and_lates(tab) == (0, 40) and current_rung(tab) == "2 frames of slack 18–22 f"
  for _ in 0..12 { tap(tab, "a b", [400]) }
  expect headline(tab) == "Drill passed!" and hits_and_lates(tab) == (12, 28)
  expect drill_results(tab)[0][0] == "B Mar 1, 2027 · took 53 attempts"
}

test "a drill stays with its trick, through a reload" {
  tab = drill_air_dash(hits: 4)
  choose(tab, "Triple hop")
  expect tab.count(css(".drill")) == 0
  wait(1s)
  tab.reload()
  choose(tab, "Ledge skip")
  expect current_rung(tab) == "1 frame of slack 28–32 f"
  expect tab.name_of(css(".drill .pips")) == "1 of 3 in a row"
}

test "ending a drill in the middle of an attempt drops that attempt" {
  tab = drill_air_dash()
  play(tab, "0+x")
  tab.click("End the drill")
  play(tab, "30+c")
  wait(2s)
  expect headline(tab) == "Ready when you are"
  expect not tab.has_text(css(".uncounted"), "That leaves out")
}

test "a link from a release is drilled by holding its key for any time first" {
  tab = open_tab("/")
  choose(tab, "Slide cancel")
  tab.click("Drill Hop")
  expect results(tab) == ["start", "any time", "3–8 f"]
  play(tab, "0+down 90-down 98+x")
  expect headline(tab) == "Hit!"
}

test "a window that can't widen evenly is drawn where it really is" {
  tab = open_tab("/")
  choose(tab, "Slide cancel")
  play(tab, "0+down 18+c 27-down 45+x 46-x 46-c")
  tab.click("Drill Hop")

  // The hop is allowed on frames 0 to 12 after frame 27, and the axis runs from -1.975 to 45.142.
  expect percent(tab, "#arena .slack", "left").is_near(60.43, 0.02)
  expect percent(tab, "#arena .slack", "width").is_near(27.59, 0.02)
  expect percent(tab, "#arena .gate", "width").is_near(4.24, 0.02)

  // The chart runs from frame -3.5 to 14.5.
  play(tab, "0+down 30-down 39+x")
  expect percent(tab, ".margin", "bottom").is_near(16.67, 0.02)
  expect percent(tab, ".point", "bottom").is_near(69.44, 0.5)
}
