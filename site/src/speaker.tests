import test_tabs { open_tab }
import ./playing { headline, ledge_skip }

test "the browser's own audio plays along without a fault" with test_tabs {
  set_time_limit(120s)
  tab = open_tab("/")
  ledge_skip(tab)
  expect headline(tab) == "Landed!"
}
