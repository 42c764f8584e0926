import test_tabs { open_tab, wait }
import ./helpers/playing { Silence, TestClock, headline, ledge_skip, results, scores }
import ./keyboard { KeyClock }
import ./speaker { Speaker }

with test_tabs, Speaker = Silence {}, KeyClock = TestClock {}

test "the demonstration hits each window in time, and isn't counted" {
  tab = open_tab("/")
  tab.click("Show me")
  wait(1500ms)
  expect headline(tab) == "Watch and listen"
  expect results(tab) == ["start", "hit", "hit", "29–31 f", "19–23 f"]
  wait(600ms)
  expect results(tab) == ["start", "hit", "hit", "hit", "hit"]
  wait(1s)
  expect headline(tab) == "Ready when you are" and scores(tab)[1] == "All time – 0 of 0"
}

test "the demonstration can be stopped, and gives way to a real attempt" {
  tab = open_tab("/")
  tab.click("Show me")
  tab.click("Stop")
  expect headline(tab) == "Ready when you are"
  tab.click("Show me")
  wait(1200ms)
  ledge_skip(tab, dash: 3)
  expect headline(tab) == "Air dash was 2 frames late"
}

fn pitches() -> List<F64> { Speaker.play.calls.map(call => call.args.note.frequency) }

test "the demonstration ticks once for each input, and lower for a release" {
  tab = open_tab("/")
  tab.click("Show me")
  wait(4s)
  expect pitches() == [660.0, 660.0, 440.0, 660.0, 660.0]
}

test "an attempt ticks for the inputs that count, and chimes only if it lands" {
  tab = open_tab("/")
  ledge_skip(tab, dash: 3)
  expect pitches() == [660.0, 660.0, 440.0, 660.0, 660.0]
  ledge_skip(tab)
  expect pitches()[10..] == [988.0, 1319.0]
}

test "turning the sound off is remembered" {
  tab = open_tab("/")
  tab.click("Sound")
  tab.reload()
  ledge_skip(tab)
  expect not tab.is_checked("Sound") and pitches().is_empty()
}
