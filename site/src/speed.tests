// Slowing a trick down. Unless a test says otherwise, the trick is A, then B 20–24 frames after A,
// and then C 10–12 after B.
import test_tabs { BrowserTab, css, open_tab, wait }
import ./helpers/drilling {
  c_late, clean, drill_results, figures, finding, leave_drill, open_abc, pass_drill, whole,
}
import ./helpers/editing { save_edit }
import ./helpers/playing {
  Silence, TestClock, choose, headline, open_with, percent, results, scores, tap,
}
import ./keyboard { KeyClock }
import ./rules/helpers { a_then, abc, after, press }
import ./rules/trick { Trick }
import ./speaker { Speaker }

with test_tabs, Speaker = Silence {}, KeyClock = TestClock {}

fn open_at(chosen: Str, trick: Trick = abc) -> BrowserTab {
  tab = open_with(trick)
  tab.click(chosen)
  tab
}

fn speed(tab: BrowserTab) -> Text { tab.texts(css(".speed [aria-pressed=true]")).join(" ") }

fn verdicts(tab: BrowserTab, b: Int, c: Int) -> List<Text> {
  tap(tab, "a b c", [b, c])
  results(tab)[1..].list()
}

test "at 50%, each frame lasts twice as long" {
  tab = open_at("50%")
  expect results(tab) == ["start", "20–24 f", "10–12 f"]
  expect verdicts(tab, 733, 367) == ["hit", "hit"] and headline(tab) == "Hit!"
  expect verdicts(tab, 367, 367) == ["9 early", "hit"]
  expect [649, 651, 816, 818].map(b => verdicts(tab, b, 367)[0])
    == ["1 early", "hit", "hit", "1 late"]
}

test "at 75%, each frame lasts a third longer" {
  tab = open_at("75%")
  expect verdicts(tab, 489, 311) == ["hit", "2 late"]
  tab.click("100%")
  expect verdicts(tab, 489, 311) == ["5 late", "7 late"]
}

test "the slowest rate can be slowed" {
  tab = open_at("50%", trick: Trick { ..a_then([press("B", after(0, 3, 3))]), rate: 10 })
  tap(tab, "a b", [600])
  expect results(tab) == ["start", "hit"]
  tap(tab, "a b", [400])
  expect results(tab) == ["start", "1 early"]
}

test "a slowed input is still waited for half a second" {
  tab = open_at("50%")
  expect verdicts(tab, 733, 900) == ["hit", "15 late"]
  tap(tab, "a b", [733])
  wait(1s)
  expect headline(tab) == "C never came"
}

test "Show me ticks each input when it's due at that speed" {
  (chosen, gaps) = each(("50%", [733, 367]), ("75%", [489, 244]), ("100%", [367, 183]))
  tab = open_at(chosen)
  tab.set_frame_rate(50)
  tab.click("Show me")
  expect results(tab) == ["start", "20–24 f", "10–12 f"]

  // A tick is handed over as the screen is drawn, with the time that's left until it's due.
  var ticks = List<F64>()
  for now in 0..1800 by 20 {
    wait(20ms)
    for call in Speaker.play.calls[ticks.size..] {
      ticks.push(F64(now) + 1000.0 * call.args.note.delay)
    }
  }

  expect ticks.size == 3 and results(tab) == ["start", "hit", "hit"]
  for at, gap in gaps { expect (ticks[at + 1] - ticks[at]).is_near(F64(gap), 1.0) }
}

test "the line is in the middle of a slowed window when its input is due" {
  tab = open_at("50%")
  gate = ".cue:nth-child(2) .gate"
  middle = percent(tab, gate, "left") + percent(tab, gate, "width") / 2.0

  // One frame of the screen is half of the trick's, which is 1.2% of the track.
  tab.click("Show me")
  wait(600ms + 733ms + 16ms)
  expect percent(tab, ".playhead", "left").is_near(middle, 1.3)
  tab.press("a")
  wait(733ms)
  expect percent(tab, ".playhead", "left").is_near(middle, 1.3)
  tab.press("b")
  expect percent(tab, ".cue:nth-child(2) .mark", "left").is_near(middle, 0.1)
}

test "changing the speed drops an attempt, here or in another tab" {
  tab = open_at("50%")
  chooser = if each(false, true) { open_tab("/") } else { tab }
  tap(tab, "a b", [733])
  chooser.click("50%")
  wait(100ms)
  expect headline(tab) == "Go!"
  chooser.click("100%")
  wait(2s)
  expect headline(tab) == "Interrupted, not counted" and scores(tab)[1] == "All time – 0 of 0"
  expect not tab.has_text(css(".uncounted"), "leaves out")
}

test "the recorder stays in real time" {
  tab = open_at("50%")
  save_edit(tab, () => {
    tab.click("Record it instead")
    tap(tab, "a b", [500])
    tab.click("Use these inputs")
  })

  expect results(tab) == ["start", "28–32 f"]
}

test "changing the speed stops Show me" {
  tab = open_with(abc)
  tab.click("Show me")
  wait(700ms)
  expect headline(tab) == "Watch and listen"
  tab.click("75%")
  expect headline(tab) == "Ready when you are"
  wait(2s)
  expect Speaker.play.calls.size == 1
}

test "each trick keeps its own speed through a reload and an edit, and a link doesn't carry it" {
  tab = open_tab("/")
  expect speed(tab) == "100%"
  tab.click("75%")
  tab.press("right")
  expect headline(tab) == "Go!" and speed(tab) == "75%"
  choose(tab, "Slide cancel")
  expect speed(tab) == "100%"
  choose(tab, "Ledge skip")
  tab.reload()
  expect speed(tab) == "75%"
  tab.click("Edit")
  expect tab.value("Frames a second") == "60.00"
  tab.type("Last frame for input 4", "30")
  tab.click("Save")
  expect speed(tab) == "75%"

  tab.click("More")
  tab.click("Copy a link to this trick")
  (_, fragment) = (tab.copied() else "").cut('#')
  theirs = open_tab("/#{fragment else ""}", browser: "friend")
  theirs.click("Add it")
  expect results(theirs)[3] == "29–30 f" and speed(theirs) == "100%"
}

test "Tab and Enter choose a speed, and the trick's keys don't, wherever the focus is" {
  (trick, key) = each(("Ledge skip", "right"), ("Slide cancel", "down"), ("Triple hop", "space"))
  tab = open_tab("/")
  choose(tab, trick)
  tab.focus("Show me")
  tab.press("tab")
  tab.press("enter")
  tab.press(key)
  expect headline(tab) == "Go!" and speed(tab) == "50%"
  tab.press("tab")
  tab.press(key)
  expect tab.is_focused("75%") and headline(tab) == "Go!" and speed(tab) == "50%"
}

fn notice(tab: BrowserTab) -> List<Text> { tab.texts(css(".slowed")) }

test "below 100%, the speed is above the cues, and the control fits a phone and moves nothing" {
  set_time_limit(120s)
  tab = open_tab("/")
  for width in [320, 700, 1280] {
    tab.resize(width, 800)
    (track, control) = (tab.bounding_box(css("#arena .track")), tab.bounding_box(css(".speed")))
    expect notice(tab) == []
    tab.click("75%")
    expect notice(tab) == ["75% speed · not in your rates"]
    shown = tab.bounding_box(css(".slowed"))
    expect shown.y >= 0.0 and shown.y + shown.height <= track.y
    expect tab.bounding_box(css("#arena .track")) == track
    expect tab.bounding_box(css(".speed")) == control
    expect not tab.overflows_horizontally(css("html"))
      and not tab.overflows_horizontally(css("#arena"))
    tab.click("100%")
  }
}

test "slowed attempts are in no rate, streak or figure, even once the trick has half the frame rate" {
  set_time_limit(120s)
  tab = open_abc()
  c_late(tab, 4)
  clean(tab, 1)
  tab.click("50%")
  whole(tab, 3, 44, 22)
  whole(tab, 6, 22, 22)
  for chosen in ["50%", "100%"] {
    tab.click(chosen)
    expect scores(tab) == ["Last 30 20% 1 of 5", "All time 20% 1 of 5", "Best streak 1 in a row"]
    expect figures(tab) == ["none ±0.0 0 of 5", "3.0 late ±0.0 4 of 5"] and finding(tab)[0] == "C"
    wait(1s)
    tab.reload()
  }

  expect tab.texts(css(".uncounted")) == [
    "Only attempts at the whole trick with its true windows count, and only at 100% speed. That leaves out 9.",
  ]
  tab.click("Edit")
  tab.type("Frames a second", "30")
  tab.click("Save")
  expect scores(tab)[1] == "All time – 0 of 0"
}

fn stage_and_hits(tab: BrowserTab) -> Text {
  "{tab.texts(css(".mode")).join("")}, {tab.name_of(css(".mode .pips"))}"
}

test "a drill stays at its stage, and its widened window is slowed too" {
  tab = open_with(abc)
  tab.click("Drill C")
  tap(tab, "b c", [183])
  tab.click("50%")
  expect stage_and_hits(tab) == "2 frames of slack, 1 of 3 in a row"
    and results(tab) == ["start", "8–14 f"]
  tap(tab, "b c", [467])
  expect results(tab) == ["start", "hit"]
    and stage_and_hits(tab) == "2 frames of slack, 2 of 3 in a row"
  tap(tab, "b c", [500])
  expect results(tab) == ["start", "1 late"]
    and stage_and_hits(tab) == "2 frames of slack, 0 of 3 in a row"
  expect (tab.count(css(".try.hit")), tab.count(css(".try.late"))) == (2, 1)
}

test "a drill is climbed at 50% while it has slack, and from its true window only at 100%" {
  set_time_limit(120s)
  rule = "From “True window” on, only 100% speed counts."
  tab = open_abc()
  tab.click("50%")
  tab.click("Drill C")
  expect notice(tab) == ["50% speed · not in your rates"]
  for _ in 0..6 { tap(tab, "b c", [367]) }
  expect stage_and_hits(tab) == "True window, 0 of 3 in a row"
  for gap in [367, 367, 367, 600, 600, 600, 600, 600] {
    tap(tab, "b c", [gap])
    expect stage_and_hits(tab) == "True window, 0 of 3 in a row"
  }

  expect notice(tab) == ["50% speed · this stage only counts at 100%"]
  expect tab.has_text(css(".drill"), rule)
  tab.click("100%")
  expect not tab.has_text(css(".drill"), rule)
  for (chosen, gap) in [("100%", 183), ("100%", 183), ("50%", 600), ("100%", 183)] {
    tab.click(chosen)
    tap(tab, "b c", [gap])
  }

  expect stage_and_hits(tab) == "Whole trick, 0 of 3 in a row"
    and scores(tab)[1] == "All time – 0 of 0"
  expect (tab.count(css(".try.hit")), tab.count(css(".try.late"))) == (12, 6)
}

test "a drill is only passed at 100%, and its result counts the slowed attempts that it took" {
  set_time_limit(120s)
  tab = open_abc()
  c_late(tab, 5)
  tab.click("50%")
  tab.click("Drill C")
  for _ in 0..6 { tap(tab, "b c", [367]) }
  tab.click("100%")
  for _ in 0..3 { tap(tab, "b c", [183]) }
  tab.click("50%")
  whole(tab, 3, 44, 22)
  expect stage_and_hits(tab) == "Whole trick, 0 of 3 in a row" and drill_results(tab) == []
  expect notice(tab) == ["50% speed · this stage only counts at 100%"]
  tab.click("100%")
  clean(tab, 3)
  expect headline(tab) == "Drill passed!" and scores(tab)[1] == "All time 37% 3 of 8"
  expect drill_results(tab)[0][..2]
    == ["C Mar 1, 2027 · took 15 attempts", "5 of 5 failed 3.0 late, ±0.0"]
}

test "a retest waits while the trick is slowed, and loses nothing" {
  set_time_limit(120s)
  tab = open_abc()
  c_late(tab, 5)
  pass_drill(tab, "C")
  leave_drill(tab)
  clean(tab, 2)
  before = (drill_results(tab), figures(tab))
  tab.click("50%")
  whole(tab, 2, 44, 22)
  expect (drill_results(tab), figures(tab)) == before
  tab.click("100%")
  clean(tab, 1)
  expect tab.texts(css(".retests li")) == ["C Retest: 3 of 20"]
}

test "if the browser can't save, the page says so, and a change lasts until it's reloaded" {
  tab = open_tab("/")
  tab.set_storage_full(true)
  tab.click("50%")
  wait(1s)
  expect speed(tab) == "50%"
  expect tab.is_visible("Your changes couldn't be saved on this device.")
  tab.reload()
  expect speed(tab) == "100%"
}
