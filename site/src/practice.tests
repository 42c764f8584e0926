import json
import test_tabs { BrowserTab, css, open_tab, wait }
import ./helpers/drilling { drill_air_dash }
import ./helpers/playing {
  Silence, TestClock, choose, headline, ledge_skip, open_with, play, results, scores,
}
import ./keyboard { KeyClock }
import ./rules/entry { Entry }
import ./rules/helpers { a_then, abc, after, chord, chord_and_more, press, release }
import ./rules/samples
import ./rules/shelf { Shelf }
import ./speaker { Speaker }

with test_tabs, Speaker = Silence {}, KeyClock = TestClock {}

test "starting over counts the attempt that was given up" {
  tab = open_tab("/")
  play(tab, "0+right 40+x 41-x 42-right")
  ledge_skip(tab)
  expect headline(tab) == "Landed!" and scores(tab)[1] == "All time 50% 1 of 2"
}

test "a press that ends the fifth miss begins an attempt at the easier stage" {
  tab = drill_air_dash(hits: 9, frame_rate: 2)
  for _ in 0..3 { ledge_skip(tab) }
  for _ in 0..5 { play(tab, "0+right 40+x 41-x 42-right") }
  expect results(tab).size == 5
  ledge_skip(tab)
  expect headline(tab) == "Hit!" and results(tab) == ["start", "hit", "hit", "hit"]
  expect tab.name_of(css(".drill .pips")) == "1 of 3 in a row"
  expect scores(tab)[1] == "All time 0% 0 of 5"
}

test "an attempt is kept with the plan that it began with, though another tab moves the drill on" {
  first = drill_air_dash(hits: 9, frame_rate: 2)
  for _ in 0..2 { ledge_skip(first) }
  second = open_tab("/")

  // Both tabs play the lead-in together, until the second makes its dash a little sooner.
  for (pause, input) in [(0, "+right"), (30, "+x"), (12, "-x")] {
    play(second, "{pause}{input}")
    play(first, "0{input}")
  }

  play(second, "17+c")
  expect headline(second) == "Cleared! Next: Whole trick"
  play(first, "2+c")
  wait(1s)
  expect headline(first) == "Hit!"
  expect first.name_of(css(".drill .pips")) == "0 of 3 in a row"
  expect scores(first)[1] == "All time – 0 of 0"
  expect first.has_text(css(".uncounted"), "That leaves out 13.")
}

test "an attempt isn't credited to a trick that another tab opens, even an identical one" {
  entries: List<Entry> = [
    Entry { id: "one", trick: samples.ledge_skip },
    Entry { id: "two", trick: samples.ledge_skip },
  ]
  tab = open_tab("/")
  tab.store(:local, "shelf", json.encode(Shelf { entries, open_id: "one" }))
  play(tab, "0+right 30+x 42-x")
  expect headline(tab) == "Go!"
  tab.store(:local, "shelf", json.encode(Shelf { entries, open_id: "two" }))
  play(tab, "18+c 39+x")
  expect headline(tab) == "Ready when you are" and scores(tab)[1] == "All time – 0 of 0"
}

test "Command drops the attempt, since a Mac hides the releases that follow it" {
  tab = open_tab("/")
  play(tab, "0+right 30+x 35+meta")
  expect headline(tab) == "Interrupted, not counted"
}

test "opening a menu from the keyboard drops the attempt" {
  tab = open_tab("/")
  tab.focus("More")
  play(tab, "0+right 30+x 42-x 45+enter 46-enter 60+c 81+x")
  wait(2s)
  expect headline(tab) == "Interrupted, not counted" and scores(tab)[1] == "All time – 0 of 0"
}

// This key on this control keeps the trick's keys from being heard.
table Distraction | control: Str | key: Str {
  menu_by_enter   | "More"       | "enter"
  menu_by_space   | "More"       | "space"
  picker          | "Trick"      | "down"
  editor          | "Edit"       | "enter"
  alt             | "Sound"      | "alt"
  ctrl            | "Sound"      | "control"
}

test "a perfect attempt never counts as a failure, whatever takes its keys and when" {
  set_time_limit(120s)
  inputs = ["0+right", "30+x", "12-x", "18+c", "21+x"]
  (distraction, before) = (each(Distraction.all), each(1..5))
  tab = open_tab("/")
  tab.focus(distraction.control)
  for at, input in inputs {
    if at == before {
      tab.key_down(distraction.key)
      if distraction is not (:alt | :ctrl) { tab.key_up(distraction.key) }
    }

    play(tab, input)
  }

  wait(2s)
  expect headline(tab) == "Interrupted, not counted" and scores(tab)[1] == "All time – 0 of 0"
}

test "a right click on a pad isn't a press" {
  set_time_limit(120s)
  tab = open_tab("/")
  tab.right_click(css(".pad", text: "→"))
  expect headline(tab) == "Ready when you are"
  tab.click(css(".pad", text: "→"))
  expect headline(tab) == "Go!"
}

test "a second input that's up to three seconds late is a miss, and counts" {
  tab = open_with(a_then([press("B", after(0, 10, 12))]))
  play(tab, "0+a 5-a 11+b 15-b")
  for _ in 0..4 {
    play(tab, "0+a 5-a 57+b 60-b")
    expect headline(tab) == "B was 45 frames late"
  }

  expect scores(tab)[1] == "All time 20% 1 of 5"
  play(tab, "0+a 5-a 190+b 195-b")
  expect headline(tab) == "B was 178 frames late" and scores(tab)[1] == "All time 16% 1 of 6"
  play(tab, "0+a 5-a 212+b 215-b")
  expect headline(tab) == "False start, not counted" and scores(tab)[1] == "All time 16% 1 of 6"
}

test "an attempt goes on after a bad miss, and such a miss breaks a drill's streak" {
  tab = open_with(abc)
  play(tab, "0+a 5-a 69+b 75-b 80+c 85-c")
  expect results(tab) == ["start", "45 late", "hit"] and scores(tab)[1] == "All time 0% 0 of 1"
  tab.click("Drill C")
  for frame in [11, 11, 57, 11] { play(tab, "0+b 5-b {frame}+c 60-c") }
  expect tab.texts(css(".mode")) == ["2 frames of slack"]
  expect tab.name_of(css(".drill .pips")) == "1 of 3 in a row"
}

test "a stray tap is a false start, though the trick asks for that key's release later" {
  tab = open_tab("/")
  choose(tab, "Slide cancel")
  play(tab, "0+down 5-down")
  wait(4s)
  expect headline(tab) == "False start, not counted" and scores(tab)[1] == "All time – 0 of 0"
}

test "a tap is a real try if its release is the next input due" {
  tab = open_with(a_then([release("A", after(0, 30, 32)), press("B", after(1, 10, 12))]))
  play(tab, "0+a 20-a")
  wait(1s)
  expect headline(tab) == "Release A was 10 frames early" and scores(tab)[1] == "All time 0% 0 of 1"
  play(tab, "0+a 77-a 88+b")
  expect results(tab) == ["start", "45 late", "hit"] and scores(tab)[1] == "All time 0% 0 of 2"
}

test "the first key starts afresh after half a second, though a step is waiting for it" {
  tab = open_with(a_then([press("A", after(0, 28, 32)), press("A", after(1, 35, 37))]))
  play(tab, "0+a 5-a 90+a 95-a 120+a 125-a 156+a 160-a")
  wait(4s)
  expect headline(tab) == "Landed!" and scores(tab)[1] == "All time 100% 1 of 1"
}

// A is down from 0 to 80 ms, and B goes down at 400 ms.
fn tap_a_then_hold_b(tab: BrowserTab) {
  tab.key_down("a")
  wait(80ms)
  tab.key_up("a")
  wait(320ms)
  tab.key_down("b")
}

test "a clean chord after a lone tap is one attempt, landed" {
  tab = open_with(each(chord_and_more, chord))
  tap_a_then_hold_b(tab)
  wait(5ms)
  tab.key_down("a")
  wait(345ms)
  tab.key_down("c")
  wait(4s)
  expect headline(tab) == "Landed!" and scores(tab)[1] == "All time 100% 1 of 1"
}

test "a chord's second key is late if the first isn't pressed again" {
  tab = open_with(each(chord_and_more, chord))
  tap_a_then_hold_b(tab)
  wait(350ms)
  tab.key_down("c")
  expect headline(tab) == "B was 23 frames late" and scores(tab)[1] == "All time 0% 0 of 1"
}

test "a try that's over still counts if she leaves while its verdict is waiting" {
  tab = open_with(chord)
  tap_a_then_hold_b(tab)
  expect headline(tab) == "Go!"
  tab.hide()
  tab.show()
  expect headline(tab) == "B was 23 frames late" and scores(tab)[1] == "All time 0% 0 of 1"
}
