// Helpers for the tests of what comes of a drill. Their trick is A, then B 20–24 frames after A,
// and then C 10–12 after B.
import test_tabs { BrowserTab, css }
import ../rules/helpers { a_then, after, press }
import ./playing { headline, open_with, play }

pub const abc = a_then([press("B", after(0, 20, 24)), press("C", after(1, 10, 12))])

pub fn open_abc() -> BrowserTab {
  tab = open_with(abc)
  tab.set_frame_rate(2)
  tab
}

// Plays B this many frames after A, and C that many after B.
pub fn whole(tab: BrowserTab, times: Int, b: Int, c: Int) {
  for _ in 0..times {
    play(tab, "0+a {b}+b {b + c}+c {b + c}-a {b + c}-b {b + c}-c")
  }
}

pub fn clean(tab: BrowserTab, times: Int) { whole(tab, times, 22, 11) }

pub fn c_late(tab: BrowserTab, times: Int) { whole(tab, times, 22, 14) }

pub fn b_late(tab: BrowserTab, times: Int) { whole(tab, times, 28, 11) }

// Hits every stage of the running drill that comes before the whole trick.
pub fn reach_whole_trick(tab: BrowserTab, link: Str) {
  script = if link == "B" { "0+a 22+b 22-a 22-b" } else { "0+b 11+c 11-b 11-c" }
  while tab.texts(css(".mode")) != ["Whole trick"] { play(tab, script) }
}

pub fn pass_drill(tab: BrowserTab, link: Str) {
  tab.click("Drill {link}")
  reach_whole_trick(tab, link)
  clean(tab, 3)
  expect headline(tab) == "Drill passed!"
}

pub fn leave_drill(tab: BrowserTab) { tab.click("Find the next weakest link") }

// Each link's bias, scatter and cost.
pub fn figures(tab: BrowserTab) -> List<Text> {
  [1, 2].map(row => tab.texts(css(".links tbody tr:nth-child({row}) .amount")).join(" ")).list()
}

pub fn finding(tab: BrowserTab) -> List<Text> { tab.texts(css(".coach :is(h3, p)")) }

// Each result's cells, newest first.
pub fn drill_results(tab: BrowserTab) -> List<List<Text>> {
  tab.texts(css(".drill-results tbody td")).chunks(4).map(cells => cells.list()).list()
}

pub fn retests(tab: BrowserTab) -> List<Text> { tab.texts(css(".retests li")) }
