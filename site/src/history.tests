import json
import test_tabs { BrowserTab, css, open_tab, wait }
import ./helpers/drilling { drill_results, retests }
import ./helpers/playing { Silence, TestClock, ledge_skip, open_with, scores }
import ./keyboard { KeyClock }
import ./rules/helpers { chain, ledge, played }
import ./rules/trick { Trick }
import ./speaker { Speaker }

with test_tabs, Speaker = Silence {}, KeyClock = TestClock {}

// Opens the page with an earlier attempt at the Ledge skip for each of these, oldest first. Each is
// how late its air dash was.
fn open_after(dashes: [Int]) -> BrowserTab {
  tab = open_tab("/")
  for order, late in dashes {
    attempt = ledge([0, 30, 42, 60 + late, 81 + late])
    logged = Logged { trick_id: "ledge-skip", at: Moment.from_ms(order), attempt }
    tab.store_file("attempts/{dashes.size - order}", json.encode(logged).bytes)
  }

  tab.reload()
  tab
}

test "a new attempt pushes out none of a long history" {
  set_time_limit(120s)
  tab = open_after(List.filled(100, 4) + List.filled(200, 0))
  ledge_skip(tab)
  wait(1s)
  tab.reload()
  expect scores(tab)
    == ["Last 30 100% 30 of 30", "All time 66% 201 of 301", "Best streak 201 in a row"]
}

test "a drill's first width goes by the recent attempts alone" {
  tab = open_after(List.filled(20, 9) + List.filled(30, 4))
  tab.click("Drill this link")
  expect tab.texts(css(".drill li"))[0] == "3 frames of slack 26–34 f"
}

test "a link that fails every time still isn't named until the fifth attempt" {
  tab = open_after([4, 4, 4, 4])
  expect tab.texts(css(".coach h3")) == ["1 attempt to go"]
  ledge_skip(tab)
  expect tab.texts(css(".coach h3")) == ["Air dash"]
}

// Opens the page after this many passed drills, of each link in turn from the last. Every input of
// the trick is due 10 frames after the one before. Five attempts with a late last input come first,
// and the drills take a day each and end with one clean attempt.
fn open_after_drills(trick: Trick, drills: Int) -> BrowserTab {
  tab = open_with(trick)
  (plan, links) = (real(trick), trick.steps.size - 1)
  lineup = Entry { id: "only", trick }.lineup()
  for order in 0..drills + 5 {
    at = Moment.from_seconds(1_790_000_000) + 24h * order
    frames =
      List.filled_by(links + 1, step => some(10 * step + 3 * Int(order < 5 and step == links)))
    logged = Logged { trick_id: "only", at, attempt: played(plan, frames), lineup }
    tab.store_file("attempts/{order}", json.encode(logged).bytes)
    if order < 5 { continue }
    (step, pass) = (links - (order - 5) % links, Pass { at, date: at })
    drilled = Drilled { trick_id: "only", lineup, plan, step, began: at - 1h, pass }
    tab.store_file("drills/{order}", json.encode(drilled).bytes)
  }

  tab.reload()
  tab
}

// Its inputs have names of the greatest length.
fn wordy_chain(links: Size) -> Trick {
  var trick = chain(links + 1)
  for at in 1..=links {
    trick.steps[at].label = "Wavedash off the wall {at.zero_pad(2)}"
  }

  trick
}

test "with 50 results, every link's retest is beside the cues without scrolling, and a phone fits" {
  set_time_limit(5m)
  links = each(2, 23)
  tab = open_after_drills(wordy_chain(links), 50)
  tab.resize(1280, 720)
  tab.click("Drill Wavedash off the wall 01")
  tab.scroll_by(css("h1"), 0.0, -9000.0)
  expect drill_results(tab).size == 50 and retests(tab).size == links
  expect drill_results(tab)[0][0].ends_with("Nov 14, 2026 · took 1 attempt")
  expect drill_results(tab)[49][0].ends_with("Sep 26, 2026 · took 1 attempt")
  (cues, panel) = (tab.bounding_box(css("#arena")), tab.bounding_box(css(".retests")))
  expect panel.x >= cues.x + cues.width and panel.y == cues.y
  expect 0.0 <= panel.y and panel.y + panel.height <= 720.0
  for width in [360, 700, 1280] {
    tab.resize(width, 800)
    for part in ["html", ".retests", ".drill-results", ".drill-results :has(> table)"] {
      expect not tab.overflows_horizontally(css(part))
    }
  }
}
