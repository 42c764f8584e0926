import test_tabs { css, open_tab, role, wait }
import ./helpers/playing {
  Silence, TestClock, choose, headline, ledge_skip, open_with, percent, play, results, tap,
}
import ./keyboard { KeyClock }
import ./rules/helpers { one_frame }
import ./speaker { Speaker }

with test_tabs, Speaker = Silence {}, KeyClock = TestClock {}

test "the first screen gives each input and its window" {
  tab = open_tab("/")
  expect tab.texts(css("#arena .name div")) == [
    "Run press →",
    "Jump press X",
    "Cut the jump release X",
    "Air dash press C",
    "Wall kick press X",
  ]
  expect results(tab) == ["start", "26–34 f", "9–15 f", "29–31 f", "19–23 f"]
}

test "a clean attempt lands" {
  tab = open_tab("/")
  ledge_skip(tab)
  expect headline(tab) == "Landed!"
  expect results(tab) == ["start", "hit", "hit", "hit", "hit"]
}

test "a late jump is blamed once, and an early kick on its own account" {
  tab = open_tab("/")
  ledge_skip(tab, jump: 7)
  expect headline(tab) == "Jump was 3 frames late"
  expect results(tab) == ["start", "3 late", "hit", "hit", "hit"]
  ledge_skip(tab, jump: 5, kick: -3)
  expect headline(tab) == "Jump was 1 frame late, and 1 more missed"
  expect results(tab) == ["start", "1 late", "hit", "hit", "1 early"]
}

test "a one-frame window opens half a frame before its frame, and closes half a frame after" {
  (gap, verdict) = each((389, "1 early"), (390, "hit"), (409, "hit"), (410, "1 late"))
  tab = open_with(one_frame)
  tap(tab, "a b", [gap])
  expect results(tab) == ["start", verdict]
}

test "the cues move with the input that they're timed from" {
  tab = open_tab("/")

  // The last window closes at frame 83.5, so the axis runs from -4.175 to 95.428.
  dash = ".cue:nth-child(4) .gate"
  expect percent(tab, dash, "left").is_near(62.92, 0.02)
  expect percent(tab, dash, "width").is_near(3.01, 0.02)

  // The dash's line starts at the jump, two rows up.
  expect percent(tab, ".cue:nth-child(4) .wire", "left").is_near(34.31, 0.02)
  expect percent(tab, ".cue:nth-child(4) .wire", "height") == 200.0
  play(tab, "0+right 36+x")
  expect percent(tab, dash, "left").is_near(68.95, 0.02)
  expect percent(tab, ".cue:nth-child(2) .mark", "left").is_near(40.34, 0.02)
  wait(200ms)
  expect percent(tab, ".playhead", "left").is_near(52.38, 1.1)
}

test "a held key's repeats aren't presses" {
  tab = open_tab("/")
  play(tab, "0+right 30+x 42-x 60+c 81+x 82-x 82-c")
  expect tab.texts(css(".prompt")) == ["Let go of →, then press it to go again."]
  tab.key_repeat("right")
  expect headline(tab) == "Landed!"

  // X is down from well before this attempt, and repeats just when the jump is due.
  play(tab, "0-right 0+x 20+right")
  wait(500ms)
  tab.key_repeat("x")
  expect results(tab)[1] == "26–34 f"
}

test "an input that never comes ends the attempt" {
  tab = open_tab("/")
  play(tab, "0+right 30+x 42-x")
  wait(1s)
  expect headline(tab) == "Air dash never came"
  expect results(tab) == ["start", "hit", "hit", "missed", "–"]
}

test "a stray touch of the first key is a false start" {
  tab = open_tab("/")
  tab.press("right")
  wait(3500ms)
  expect headline(tab) == "Go!"
  wait(200ms)
  expect headline(tab) == "False start, not counted"
}

test "leaving the tab drops the attempt, and doesn't leave a key stuck down" {
  tab = open_tab("/")
  play(tab, "0+right 30+x")
  expect tab.texts(css(".pad[aria-pressed=true]")) == ["→", "X"]
  tab.hide()
  tab.show()
  expect headline(tab) == "Interrupted, not counted"
  expect tab.count(css(".pad[aria-pressed=true]")) == 0

  // The page has forgotten that this key is down, and still mustn't take its repeat for a press.
  tab.key_repeat("right")
  expect headline(tab) == "Interrupted, not counted"
}

test "the pads stand in for the keys on a touch screen" {
  tab = open_tab("/")
  tab.finger_down(css(".pad", text: "→"), 10.0, 10.0)
  wait(500ms)
  tab.finger_down(css(".pad", text: "X"), 10.0, 10.0, finger: 2)
  wait(300ms)
  tab.finger_up(finger: 2)
  expect results(tab)[..3] == ["start", "hit", "3 late"]
  tab.cancel_touch()
  expect headline(tab) == "Interrupted, not counted"
}

test "the sound can be turned off from the keyboard, though the trick uses Space" {
  tab = open_tab("/")
  choose(tab, "Triple hop")
  tab.press_in("Sound", "enter")
  expect not tab.is_checked("Sound")
}

// A trick may take any key but Tab, Enter and Escape, so those have to be enough.
test "every switch and tooltip on the page can be had by Tab and Enter alone" {
  set_time_limit(120s)
  tab = open_tab("/")
  for _ in 0..11 { play(tab, "0+right 1+x 2-x 3+c 4+x 5-x 5-c 5-right") }
  switches = tab.count(css("input"))
  tips = tab.count(css("[data-tip]"))
  expect switches > 0 and tips > 0

  var switches_worked = 0, tips_shown = 0
  for _ in 0..40 {
    tab.press("tab")
    if tab.count(css("input:focus")) == 1 {
      was_on = tab.is_checked(css("input:focus"))
      tab.press("enter")
      switches_worked += Int(tab.is_checked(css("input:focus")) != was_on)
    }

    if tab.count(css("[data-tip]:focus")) == 1 {
      wait(500ms)
      tip = tab.attribute(css("[data-tip]:focus"), "data-tip") else ""
      tips_shown += Int(tab.texts(role(:tooltip)) == [tip])
    }

    if tips_shown == tips { break }
  }

  expect (switches_worked, tips_shown) == (switches, tips)
}

test "the page and its editor fit a phone, and the track holds still as the words change" {
  set_time_limit(120s)
  tab = open_tab("/")
  for width in [360, 700, 1280] {
    tab.resize(width, 800)
    before = tab.bounding_box(css("#arena .track"))
    ledge_skip(tab, cut: -6, kick: 5)
    expect tab.bounding_box(css("#arena .track")) == before
    expect not tab.overflows_horizontally(css("html"))
    tab.click("Edit")
    expect not tab.overflows_horizontally(css("dialog"))
    tab.click("Cancel")
    tab.scroll_by(css("h1"), 0.0, -2000.0)
  }
}

test "random clicks and keys don't break the page" {
  set_time_limit(5m)
  tab = open_tab("/")
  for dash in [0, 3, 3, 0, -4] { ledge_skip(tab, dash: dash) }
  tab.run_random_steps(80)
  expect tab.count(css("h1")) == 1
}
