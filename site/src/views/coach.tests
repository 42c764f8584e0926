import test_tabs { BrowserTab, css, open_tab, wait }
import ../keyboard { KeyClock }
import ../playing { Silence, TestClock, ledge_skip, play }
import ../speaker { Speaker }

with test_tabs, Speaker = Silence {}, KeyClock = TestClock {}

fn finding(tab: BrowserTab) -> List<Text> { tab.texts(css(".coach :is(h3, p, .causes li)")) }

test "no link is named before five attempts, or if none fails" {
  tab = open_tab("/")
  for _ in 0..4 { ledge_skip(tab) }
  expect finding(tab) == ["1 attempt to go"]
  ledge_skip(tab)
  expect finding(tab) == ["There isn't one", "You landed every one of your last 5 attempts."]
}

test "a link that's steadily late is put down to bias" {
  tab = open_tab("/")
  ledge_skip(tab, jump: 6, dash: 2)
  ledge_skip(tab, jump: 6, dash: 1)
  for dash in [2, 2, 5] { ledge_skip(tab, dash: dash) }
  expect finding(tab) == [
    "Air dash",
    "It failed 4 of your last 5 attempts, and was the only fault in 3.",
    "Bias 3",
    "Scatter 1",
    "You're steadily 2.0 frames late. Go a little sooner than feels right.",
  ]
}

test "a link that misses on both sides is put down to scatter" {
  tab = open_tab("/")
  for kick in [-3, 3, 0, -6, 3] { ledge_skip(tab, kick: kick) }
  expect finding(tab)[2..] == [
    "Bias 0",
    "Scatter 4",
    "You scatter by ±3.0 frames and the window allows ±2.5. Work on an even rhythm before you change your aim.",
  ]
}

test "one wild miss is called a slip" {
  tab = open_tab("/")
  for kick in [0, 0, 9, 0, 0] { ledge_skip(tab, kick: kick) }
  expect finding(tab)[4] == "You're usually steady enough. These were occasional slips."
}

test "a link that keeps being left out isn't put down to either" {
  tab = open_tab("/")
  for _ in 0..5 {
    play(tab, "0+right 30+x 42-x 50-right")
    wait(1s)
  }

  expect finding(tab)[0] == "Air dash"
  expect finding(tab)[2] == "It has come too few times to tell bias from scatter."
  for _ in 0..5 { ledge_skip(tab) }
  expect finding(tab)[2..5] == ["Bias 0", "Scatter 0", "Never came 5"]
}
