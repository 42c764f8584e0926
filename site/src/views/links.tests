import test_tabs { BrowserTab, css, open_tab }
import ../helpers/playing { Silence, TestClock, ledge_skip, open_with, percent, tap }
import ../keyboard { KeyClock }
import ../rules/helpers { chain }
import ../rules/trick { Trick }
import ../speaker { Speaker }

with test_tabs, Speaker = Silence {}, KeyClock = TestClock {}

fn rows(tab: BrowserTab) -> List<Text> { tab.texts(css(".links tbody tr")) }

test "each link is listed before there's anything to plot" {
  tab = open_tab("/")
  expect rows(tab) == [
    "Jump 26–34 after Run – – 0 of 0 Drill",
    "Cut the jump 9–15 after Jump – – 0 of 0 Drill",
    "Air dash 29–31 after Jump – – 0 of 0 Drill",
    "Wall kick 19–23 after Air dash – – 0 of 0 Drill",
  ]
  expect tab.count(css(".dot")) == 0
}

test "a steady error shows as bias, and an uneven one as scatter" {
  tab = open_tab("/")
  for (dash, kick) in [(2, -3), (3, 3), (2, 0), (2, -2), (1, 4)] {
    ledge_skip(tab, cut: -3, dash: dash, kick: kick)
  }

  expect rows(tab) == [
    "Jump 26–34 after Run none ±0.0 0 of 5 Drill",
    "Cut the jump 9–15 after Jump 3.0 early ±0.0 0 of 5 Drill",
    "Air dash 29–31 after Jump 2.0 late ±1.0 4 of 5 Drill",
    "Wall kick 19–23 after Air dash none ±3.0 3 of 5 Drill",
  ]
  expect tab.name_of(css("tr:nth-child(4) .spread")) == "1 early, 2 in the window, 2 late"
}

test "each input is plotted by its distance from the middle of its window" {
  tab = open_tab("/")
  ledge_skip(tab, jump: 6, dash: -3)

  // The axis reaches 8 frames each way.
  expect percent(tab, "tr:nth-child(1) .dot.late", "left").is_near(87.5, 0.5)
  expect percent(tab, "tr:nth-child(3) .dot.early", "left").is_near(31.25, 0.5)
  expect percent(tab, "tr:nth-child(4) .dot.hit", "left").is_near(50.0, 0.5)
  expect percent(tab, "tr:nth-child(3) .band", "left").is_near(40.63, 0.02)
  expect percent(tab, "tr:nth-child(3) .band", "width").is_near(18.75, 0.02)
}

test "a line marks the bias" {
  set_time_limit(120s)
  tab = open_tab("/")
  for dash in [2, 2, -4, 3, 2] { ledge_skip(tab, dash: dash) }
  expect percent(tab, "tr:nth-child(3) .typical", "left").is_near(62.5, 0.5)
}

test "the table and the weakest link forget a habit that has been mended" {
  set_time_limit(120s)
  tab = open_tab("/")
  tab.set_frame_rate(2)
  for _ in 0..3 { ledge_skip(tab, jump: 6) }
  ledge_skip(tab, kick: 4)
  for _ in 0..29 { ledge_skip(tab) }
  ledge_skip(tab, kick: 4)
  expect rows(tab)[0] == "Jump 26–34 after Run none ±0.0 0 of 30 Drill"
  expect tab.name_of(css("tr:nth-child(1) .spread")) == "0 early, 30 in the window, 0 late"
  expect tab.texts(css(".coach :is(h3, .toll)"))
    == ["Wall kick", "It failed 1 of your last 30 attempts, and was the only fault in 1."]
}

fn order(tab: BrowserTab) -> Text { tab.texts(css(".link-name b")).join("") }

test "over nine links are listed in the trick's order, which a sort by cost keeps among ties" {
  tab = open_with(Trick { ..chain(12), rate: 50 })
  tap(tab, "a b c d e f g h i j k l", List.filled(9, 200) + [280, 200])
  expect order(tab) == "BCDEFGHIJKL"
  for (column, expected) in [
    ("Cost", "BCDEFGHIJLK"), ("Cost", "KBCDEFGHIJL"), ("Link", "BCDEFGHIJKL"),
  ] {
    tab.click(css("th button", text: column))
    expect order(tab) == expected
  }
}
