import test_tabs { open_tab }
import ./helpers/playing { TestClock, headline, ledge_skip }
import ./keyboard { KeyClock }

test "the browser's own audio plays along without a fault" with test_tabs, KeyClock = TestClock {} {
  set_time_limit(120s)
  tab = open_tab("/")
  ledge_skip(tab)
  expect headline(tab) == "Landed!"
}
