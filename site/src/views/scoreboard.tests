import test_tabs { css, open_tab, role, wait }
import ../helpers/playing {
  Silence, TestClock, choose, headline, ledge_skip, open_with, percent, play, scores, tap,
}
import ../keyboard { KeyClock }
import ../rules/helpers { one_frame }
import ../speaker { Speaker }

with test_tabs, Speaker = Silence {}, KeyClock = TestClock {}

test "there are no rates before the first attempt" {
  expect scores(open_tab("/"))
    == ["Last 30 – 0 of 0", "All time – 0 of 0", "Best streak 0 in a row"]
}

test "attempts are counted and kept, but false starts and interruptions aren't" {
  tab = open_tab("/")
  ledge_skip(tab)
  ledge_skip(tab)
  tab.press("right")
  wait(2s)
  play(tab, "0+right 30+x 42-x")
  tab.hide()
  tab.show()
  tab.key_up("right")
  ledge_skip(tab, dash: 2)
  expected: List<Text> = ["Last 30 66% 2 of 3", "All time 66% 2 of 3", "Best streak 2 in a row"]
  expect scores(tab) == expected
  wait(1s)
  tab.reload()
  expect scores(tab) == expected
}

test "the recent rate forgets old attempts, and the bars show them all" {
  set_time_limit(120s)
  tab = open_tab("/")
  tab.set_frame_rate(2)
  for _ in 0..4 { ledge_skip(tab, dash: 2) }
  for _ in 0..28 { ledge_skip(tab) }
  ledge_skip(tab, dash: 2)

  // The browser gives saved attempts back in an order of its own.
  wait(1s)
  tab.reload()
  expect scores(tab) == ["Last 30 93% 28 of 30", "All time 84% 28 of 33", "Best streak 28 in a row"]
  expect [1, 2, 3, 4].map(bar => percent(tab, ".bars li:nth-child({bar}) div", "height"))
    == [60.0, 100.0, 100.0, 66.0]
}

test "the bars begin after ten attempts, and each takes in more once there would be over 24" {
  set_time_limit(5m)
  tab = open_with(one_frame)
  tab.set_frame_rate(2)
  for (more, bars) in [(10, 0), (1, 2), (229, 24), (1, 13)] {
    for _ in 0..more { tap(tab, "a b", [400]) }
    expect tab.count(css(".bars li")) == bars
  }

  expect scores(tab)[1] == "All time 100% 241 of 241"
  expect tab.is_visible("Share landed in each 20 attempts, oldest first")
}

test "each trick has its own rate and frame rate" {
  tab = open_tab("/")
  ledge_skip(tab, kick: 3)
  choose(tab, "Triple hop")
  expect headline(tab) == "Ready when you are"
  play(tab, "0+space 5-space 30+space 35-space 66+space 70-space")
  expect headline(tab) == "Landed!"
  expect scores(tab)[1] == "All time 100% 1 of 1"
  choose(tab, "Ledge skip")
  expect scores(tab)[1] == "All time 0% 0 of 1"
}

test "changing tricks in the middle of an attempt drops it" {
  tab = open_tab("/")
  play(tab, "0+right 30+x")
  choose(tab, "Slide cancel")
  wait(3s)
  expect headline(tab) == "Ready when you are" and scores(tab)[1] == "All time – 0 of 0"
  choose(tab, "Ledge skip")
  expect scores(tab)[1] == "All time – 0 of 0"
}

test "an open menu keeps the arrow keys for itself" {
  tab = open_tab("/")
  choose(tab, "Slide cancel")
  tab.click("Trick")
  tab.press("down")
  expect headline(tab) == "Ready when you are"
  tab.click(role(:option, "Slide cancel"))
  tab.press("down")
  expect headline(tab) == "Go!"
}

test "two tabs add to the same record" {
  first = open_tab("/")
  second = open_tab("/")
  ledge_skip(first)
  ledge_skip(second, dash: 3)
  ledge_skip(first)
  wait(1s)
  expect scores(first)[1] == "All time 66% 2 of 3" and scores(second) == scores(first)
}
