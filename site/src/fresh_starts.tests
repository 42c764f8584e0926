import test_tabs { css }
import ./helpers/drilling {
  b_late, c_late, clean, figures, finding, leave_drill, open_abc, pass_drill, reach_whole_trick,
  whole,
}
import ./helpers/playing { Silence, TestClock, scores }
import ./keyboard { KeyClock }
import ./speaker { Speaker }

with test_tabs, Speaker = Silence {}, KeyClock = TestClock {}

test "a passed drill gives its link a fresh start, and leaves the other link and the rates alone" {
  set_time_limit(120s)
  tab = open_abc()
  c_late(tab, 30)
  pass_drill(tab, "C")
  expect figures(tab) == ["none ±0.0 0 of 30", "– – 0 of 0 since its drill"]
  expect [1, 2].map(row => tab.count(css(".links tr:nth-child({row}) .dot"))) == [30, 0]
  expect scores(tab) == ["Last 30 10% 3 of 30", "All time 9% 3 of 33", "Best streak 3 in a row"]
  leave_drill(tab)
  expect finding(tab) == [
    "None yet",
    "No link that has 5 or more attempts has failed in them.",
    "C has had 0 attempts since its drill, and needs 5.",
  ]

  b_late(tab, 8)
  expect finding(tab)[..2]
    == ["B", "It failed 8 of your last 30 attempts, and was the only fault in 8."]
  expect figures(tab)[1] == "none ±0.0 0 of 8 since its drill"
  clean(tab, 10)
  c_late(tab, 11)
  expect figures(tab)[1] == "none ±3.0 11 of 29 since its drill"
  c_late(tab, 1)
  expect figures(tab)[1] == "none ±3.0 12 of 30"
  expect finding(tab)[..2]
    == ["C", "It failed 12 of your last 30 attempts, and was the only fault in 12."]
}

test "a drilled link is weakest by its share, once it has five attempts" {
  set_time_limit(120s)
  tab = open_abc()
  c_late(tab, 22)
  b_late(tab, 8)
  pass_drill(tab, "C")
  leave_drill(tab)
  c_late(tab, 2)
  clean(tab, 2)
  b_is_weakest: List<Text> = [
    "B",
    "It failed 8 of your last 30 attempts, and was the only fault in 8.",
  ]
  expect finding(tab)[..2] == b_is_weakest
  clean(tab, 1)
  expect finding(tab)[..2]
    == ["C", "It failed 2 of your 5 attempts since its drill, and was the only fault in 2."]
  expect tab.texts(css(".links .weakest b")) == ["C"]
  clean(tab, 3)
  expect finding(tab)[..2] == b_is_weakest
  expect figures(tab)[1] == "none ±3.0 2 of 8 since its drill"
}

test "with no weakest link after a drill, the page says why" {
  set_time_limit(120s)
  tab = open_abc()
  c_late(tab, 1)
  pass_drill(tab, "C")
  leave_drill(tab)
  expect finding(tab)[..2] == ["None yet", "No link has 5 attempts to go by."]
  clean(tab, 5)
  expect finding(tab) == [
    "There isn't one",
    "No link has failed lately, if each is only judged on what came after its drill.",
  ]
  clean(tab, 25)
  expect finding(tab) == ["There isn't one", "You landed every one of your last 30 attempts."]
}

test "a link's next drill starts from its attempts since the pass" {
  set_time_limit(120s)
  tab = open_abc()
  whole(tab, 5, 22, 17)
  pass_drill(tab, "C")
  expect tab.texts(css(".drill li"))[0] == "5 frames of slack 5–17 f"
  whole(tab, 1, 22, 15)
  tab.click("Drill C")
  expect tab.texts(css(".drill li"))[0] == "3 frames of slack 7–15 f"
}

test "a drill that's ended early gives no fresh start" {
  tab = open_abc()
  c_late(tab, 5)
  tab.click("Drill C")
  reach_whole_trick(tab, "C")
  clean(tab, 2)
  tab.click("End the drill")
  expect figures(tab)[1] == "3.0 late ±3.0 5 of 7"
}
