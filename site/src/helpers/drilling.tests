// Helpers for the tests of drills, and of what comes of them.
import test_tabs { BrowserTab, css, open_tab }
import ../rules/helpers { abc }
import ./playing { headline, open_with, play }

// Plays the jump and the air dash alone, with the dash this far from the middle of its window.
pub fn dash_alone(tab: BrowserTab, by: Int, times: Int = 1) {
  for _ in 0..times { play(tab, "5+x 17-x {35 + by}+c {38 + by}-c") }
}

// Opens the Ledge skip, drills its air dash, and hits that this many times. Nine hits join its
// lead-in on. A low frame rate makes a long test quicker.
pub fn drill_air_dash(hits: Int = 0, frame_rate: Int = 60) -> BrowserTab {
  tab = open_tab("/")
  tab.set_frame_rate(frame_rate)
  tab.click("Drill Air dash")
  dash_alone(tab, 0, times: hits)
  tab
}

// The helpers from here on are for the trick `abc`.
pub fn open_abc() -> BrowserTab {
  tab = open_with(abc)
  tab.set_frame_rate(2)
  tab
}

// Plays B this many frames after A, and C that many after B.
pub fn whole(tab: BrowserTab, times: Int, b: Int, c: Int) {
  for _ in 0..times {
    play(tab, "0+a {b}+b {b + c}+c {b + c}-a {b + c}-b {b + c}-c")
  }
}

pub fn clean(tab: BrowserTab, times: Int) { whole(tab, times, 22, 11) }

pub fn c_late(tab: BrowserTab, times: Int) { whole(tab, times, 22, 14) }

pub fn b_late(tab: BrowserTab, times: Int) { whole(tab, times, 28, 11) }

// Hits every stage of the running drill that comes before the whole trick.
pub fn reach_whole_trick(tab: BrowserTab, link: Str) {
  script = if link == "B" { "0+a 22+b 22-a 22-b" } else { "0+b 11+c 11-b 11-c" }
  while tab.texts(css(".mode")) != ["Whole trick"] { play(tab, script) }
}

pub fn pass_drill(tab: BrowserTab, link: Str) {
  tab.click("Drill {link}")
  reach_whole_trick(tab, link)
  clean(tab, 3)
  expect headline(tab) == "Drill passed!"
}

pub fn leave_drill(tab: BrowserTab) { tab.click("Find the next weakest link") }

// Each link's bias, scatter and cost.
pub fn figures(tab: BrowserTab) -> List<Text> {
  [1, 2].map(row => tab.texts(css(".links tbody tr:nth-child({row}) .amount")).join(" ")).list()
}

pub fn finding(tab: BrowserTab) -> List<Text> { tab.texts(css(".coach :is(h3, p)")) }

// Each result's cells, newest first.
pub fn drill_results(tab: BrowserTab) -> List<List<Text>> {
  tab.texts(css(".drill-results tbody td")).chunks(4).map(cells => cells.list()).list()
}

pub fn retests(tab: BrowserTab) -> List<Text> { tab.texts(css(".retests li")) }
