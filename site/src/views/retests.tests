import test_tabs
import ../helpers/drilling { c_late, clean, leave_drill, open_abc, pass_drill, retests }
import ../helpers/playing { Silence, TestClock }
import ../keyboard { KeyClock }
import ../speaker { Speaker }

with test_tabs, Speaker = Silence {}, KeyClock = TestClock {}

test "each link's latest retest is beside the cues, in a drill or out of one" {
  set_time_limit(120s)
  tab = open_abc()
  c_late(tab, 5)
  expect retests(tab) == []
  pass_drill(tab, "C")
  clean(tab, 7)
  expect retests(tab) == ["C Retest: 7 of 20"]
  leave_drill(tab)
  expect retests(tab) == ["C Retest: 7 of 20"]
  pass_drill(tab, "B")
  expect retests(tab) == ["B Retest: 0 of 20", "C Retest: 10 of 20"]
  clean(tab, 10)
  expect retests(tab) == ["B Retest: 10 of 20", "C Better"]
  pass_drill(tab, "C")
  expect retests(tab) == ["C Retest: 0 of 20", "B Retest: 13 of 20"]
}
