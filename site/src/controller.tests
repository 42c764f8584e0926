import test_tabs { BrowserTab, css, open_tab, wait }
import ./helpers/playing { Silence, TestClock, headline }
import ./keyboard { KeyClock }
import ./speaker { Speaker }

with test_tabs,
  Speaker = Silence {},
  KeyClock = TestClock {},
  Controller, Thumbs = FakeController {}

// This is how a test works the fake controller.
port Thumbs {
  set(reading: Reading?)
}

shared type FakeController { reading: Reading? = Reading { pressed: [], time_stamp: 0.0 } }

FakeController is Thumbs {
  fn set(edit self, reading: Reading?) { @reading = copy reading }
}

FakeController is Controller {
  fn wait_for_connection(self) -> Controller.wait_for_connection { :connected }
  fn poll(self) -> Reading? { @reading }
}

// Holds just these buttons for a while. A test's page is loaded at the top of an hour.
fn hold(pressed: List<Int>, time: Duration) {
  Thumbs.set(Reading { pressed, time_stamp: F64(Clock.now().ms() % 3_600_000) })
  wait(time)
}

fn hold_a_and_tap_b(after: Duration) {
  hold([0], after)
  hold([0, 1], 20ms)
  hold([0], 20ms)
  hold([], 20ms)
}

fn record_a_trick() -> BrowserTab {
  tab = open_tab("/")
  tab.click("New trick")
  tab.type("Name", "Boost")
  tab.click("Record it instead")
  hold_a_and_tap_b(200ms)
  tab.click("Use these inputs")
  tab.click("Save")
  tab
}

test "a trick is recorded and played on a controller, and a held button is one press" {
  tab = record_a_trick()
  expect tab.texts(css(".link-name")) == ["Press Pad B 10–14 after Press Pad A"]
  hold_a_and_tap_b(200ms)
  expect headline(tab) == "Landed!"
  hold_a_and_tap_b(250ms)
  expect headline(tab) == "Press Pad B was 1 frame late"
}

test "unplugging drops the attempt, and a button that's held while plugging in isn't a press" {
  tab = record_a_trick()
  hold([0], 50ms)
  expect headline(tab) == "Go!"
  Thumbs.set(none)
  wait(50ms)
  hold([0], 50ms)
  expect headline(tab) == "Interrupted, not counted"
}

test "a button can be chosen for an input, and starts no attempt behind the dialog" {
  tab = record_a_trick()
  tab.click("Edit")
  tab.click("Key for input 2")
  hold([0], 50ms)
  expect tab.texts(css(".choose")) == ["Pad A", "Pad A"]
  expect headline(tab) == "Ready when you are"
}
