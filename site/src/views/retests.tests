import test_tabs { BrowserTab, css }
import ../drilling { c_late, clean, drill_results, leave_drill, open_abc, pass_drill }
import ../history { open_after_drills }
import ../keyboard { KeyClock }
import ../playing { Silence, TestClock }
import ../rules/helpers { chain }
import ../rules/trick { Trick }
import ../speaker { Speaker }

with test_tabs, Speaker = Silence {}, KeyClock = TestClock {}

fn retests(tab: BrowserTab) -> List<Text> { tab.texts(css(".retests li")) }

test "each link's latest retest is beside the cues, in a drill or out of one" {
  set_time_limit(120s)
  tab = open_abc()
  c_late(tab, 5)
  expect retests(tab) == []
  pass_drill(tab, "C")
  clean(tab, 7)
  expect retests(tab) == ["C Retest: 7 of 20"]
  leave_drill(tab)
  expect retests(tab) == ["C Retest: 7 of 20"]
  pass_drill(tab, "B")
  expect retests(tab) == ["B Retest: 0 of 20", "C Retest: 10 of 20"]
  clean(tab, 10)
  expect retests(tab) == ["B Retest: 10 of 20", "C Better"]
  pass_drill(tab, "C")
  expect retests(tab) == ["C Retest: 0 of 20", "B Retest: 13 of 20"]
}

// Its inputs have names of the greatest length.
fn wordy_chain(links: Size) -> Trick {
  var trick = chain(links + 1)
  for at in 1..=links {
    trick.steps[at].label = "Wavedash off the wall {at.zero_pad(2)}"
  }

  trick
}

test "with 50 results, every link's retest is beside the cues without scrolling, and a phone fits" {
  set_time_limit(5m)
  links = each(2, 23)
  tab = open_after_drills(wordy_chain(links), 50)
  tab.resize(1280, 720)
  tab.click("Drill Wavedash off the wall 01")
  tab.scroll_by(css("h1"), 0.0, -9000.0)
  expect drill_results(tab).size == 50 and retests(tab).size == links
  expect drill_results(tab)[0][0].ends_with("Nov 14, 2026 · took 1 attempt")
  expect drill_results(tab)[49][0].ends_with("Sep 26, 2026 · took 1 attempt")
  (cues, panel) = (tab.bounding_box(css("#arena")), tab.bounding_box(css(".retests")))
  expect panel.x >= cues.x + cues.width and panel.y == cues.y
  expect 0.0 <= panel.y and panel.y + panel.height <= 720.0
  for width in [360, 700, 1280] {
    tab.resize(width, 800)
    for part in ["html", ".retests", ".drill-results", ".drill-results :has(> table)"] {
      expect not tab.overflows_horizontally(css(part))
    }
  }
}
