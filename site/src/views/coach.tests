import test_tabs { BrowserTab, css, open_tab, wait }
import ../helpers/playing { Silence, TestClock, ledge_skip, open_with, play, tap }
import ../keyboard { KeyClock }
import ../rules/helpers { a_then, after, one_frame, press }
import ../speaker { Speaker }

with test_tabs, Speaker = Silence {}, KeyClock = TestClock {}

fn diagnosis(tab: BrowserTab) -> List<Text> { tab.texts(css(".coach :is(h3, p, .causes li)")) }

test "no link is named before five attempts, or if none fails" {
  tab = open_tab("/")
  for _ in 0..4 { ledge_skip(tab) }
  expect diagnosis(tab) == ["1 attempt to go"]
  ledge_skip(tab)
  expect diagnosis(tab) == ["There isn't one", "You landed every one of your last 5 attempts."]
}

test "a link that's steadily late is put down to bias" {
  tab = open_tab("/")
  ledge_skip(tab, jump: 6, dash: 2)
  ledge_skip(tab, jump: 6, dash: 1)
  for dash in [2, 2, 5] { ledge_skip(tab, dash: dash) }
  expect diagnosis(tab) == [
    "Air dash",
    "It failed 4 of your last 5 attempts, and was the only fault in 3.",
    "Bias 3",
    "Scatter 1",
    "You're steadily 2.0 frames late. Go a little sooner than feels right.",
  ]
}

test "a link that misses on both sides is put down to scatter" {
  tab = open_tab("/")
  for kick in [-3, 3, 0, -6, 3] { ledge_skip(tab, kick: kick) }
  expect diagnosis(tab)[2..] == [
    "Bias 0",
    "Scatter 4",
    "You scatter by ±3.0 frames and the window allows ±2.5. Work on an even rhythm before you change your aim.",
  ]
}

test "one wild miss is called a slip" {
  tab = open_tab("/")
  for kick in [0, 0, 9, 0, 0] { ledge_skip(tab, kick: kick) }
  expect diagnosis(tab)[4] == "You're usually steady enough. These were occasional slips."
}

test "a link that keeps being left out isn't put down to either" {
  tab = open_tab("/")
  for _ in 0..5 {
    play(tab, "0+right 30+x 42-x 50-right")
    wait(1s)
  }

  expect diagnosis(tab)[0] == "Air dash"
  expect diagnosis(tab)[2] == "It has come too few times to tell bias from scatter."
  for _ in 0..5 { ledge_skip(tab) }
  expect diagnosis(tab)[2..5] == ["Bias 0", "Scatter 0", "Never came 5"]
}

// Plays B this many milliseconds after A, in a trick that only allows it on frame 20.
fn play_b_at(times: [Int]) -> BrowserTab {
  tab = open_with(a_then([press("B", after(0, 20, 20))]))
  for time in times { tap(tab, "a b", [time]) }
  tab
}

fn on_frames(frames: [Int]) -> List<Int> { frames.map(frame => frame * 1000 / 60) }

fn bias_and_scatter(tab: BrowserTab) -> List<Text> { tab.texts(css(".links .amount"))[..2].list() }

test "an aim that's outside the window comes first, and her scatter next" {
  (sign, way, remedy) = each((1, "late", "sooner"), (-1, "early", "later"))
  tab = play_b_at(on_frames([5, 5, 5, 5, 6, 6, 7, 7, 7, 7].map(by => 20 + sign * by)))
  expect bias_and_scatter(tab) == ["6.0 {way}", "±1.0"]
  expect diagnosis(tab)[2..] == [
    "Bias 2",
    "Scatter 8",
    "You're typically 6.0 frames {way}. Go {remedy} than feels right. "
      + "You also scatter by ±1.0 frames and the window allows ±0.5.",
  ]
}

test "a scatter that's just what the window allows isn't added to the advice on her aim" {
  tab = open_with(one_frame)
  for gap in [490, 490, 500, 510, 510] { tap(tab, "a b", [gap]) }
  expect bias_and_scatter(tab) == ["5.0 late", "±0.5"]
  expect diagnosis(tab)[2..] == [
    "Bias 3",
    "Scatter 2",
    "You're steadily 5.0 frames late. Go a little sooner than feels right.",
  ]
  expect (tab.count(css(".links .dot")), tab.count(css(".links .dot.beyond"))) == (5, 5)
}

test "a bias that the table gives as none isn't blamed" {
  tab = play_b_at([326, 330, 334, 337, 342])
  expect bias_and_scatter(tab)[0] == "none"
  expect diagnosis(tab)[2..]
    == ["Bias 1", "Scatter 0", "You're usually steady enough. These were occasional slips."]
}

test "a true aim with too much scatter is told to work on its rhythm" {
  expect diagnosis(play_b_at(on_frames([18, 19, 20, 21, 22])))[4]
    == "You scatter by ±2.0 frames and the window allows ±0.5. Work on an even rhythm before you change your aim."
}

test "inputs that mostly never come are mentioned before a bad aim" {
  tab = open_tab("/")
  for _ in 0..5 { ledge_skip(tab, dash: 6) }
  for _ in 0..6 {
    play(tab, "0+right 30+x 42-x 50-right")
    wait(1s)
  }

  expect diagnosis(tab)[2..] == [
    "Bias 5",
    "Scatter 0",
    "Never came 6",
    "Most often it's left out, or is over half a second late. Learn its place in the order.",
  ]
}
