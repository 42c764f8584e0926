// The example in README.md.
import test_tabs { css, open_tab }
import ./helpers/drilling { dash_alone, drill_results, finding }
import ./helpers/playing { Silence, TestClock, headline, ledge_skip, results }
import ./keyboard { KeyClock }
import ./speaker { Speaker }

with test_tabs, Speaker = Silence {}, KeyClock = TestClock {}

test "a late air dash is found, drilled and retested" {
  set_time_limit(120s)
  tab = open_tab("/")
  tab.set_frame_rate(2)
  ledge_skip(tab, dash: 3)
  expect headline(tab) == "Air dash was 2 frames late"
  for _ in 0..4 { ledge_skip(tab, dash: 3) }
  expect finding(tab)[0] == "Air dash"
  expect finding(tab)[2] == "You're steadily 3.0 frames late. Go a little sooner than feels right."

  tab.click("Drill this link")
  expect results(tab) == ["start", "27–33 f"]
  for (hits, stage) in [(6, "True window"), (3, "With its lead-in")] {
    dash_alone(tab, 0, times: hits)
    expect tab.texts(css(".mode")) == [stage]
  }

  for _ in 0..6 { ledge_skip(tab) }
  expect headline(tab) == "Drill passed!"
  for _ in 0..20 { ledge_skip(tab) }
  expect drill_results(tab)[0][1..]
    == ["5 of 5 failed 3.0 late, ±0.0", "0 of 20 failed no bias, ±0.0", "Better"]
}
