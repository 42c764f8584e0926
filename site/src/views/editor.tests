import test_tabs { BrowserTab, css, open_tab, wait }
import ../helpers/editing { move_down, save_edit, set_key, set_window, warnings }
import ../helpers/playing { Silence, TestClock, choose, headline, open_with, play, results }
import ../keyboard { KeyClock }
import ../rules/helpers { a_then, after, chain, press, release }
import ../speaker { Speaker }

with test_tabs, Speaker = Silence {}, KeyClock = TestClock {}

fn problems(tab: BrowserTab) -> List<Text> { tab.texts(css("dialog [role=alert]")) }

test "a new trick is described, played at its own frame rate, and kept" {
  tab = open_tab("/")
  tab.click("New trick")
  tab.type("Name", "Bomb boost")
  tab.type("Frames a second", "20")
  tab.type("Name of input 1", "Bomb")
  set_key(tab, 1, "b")
  set_key(tab, 2, "space")
  set_window(tab, 2, "10", "11")
  tab.click("Add an input")
  set_key(tab, 3, "b")
  tab.type("Press or release for input 3", "release")
  tab.type("Reference for input 3", "1. Bomb")
  set_window(tab, 3, "20", "20")
  tab.click("Save")

  tab.reload()
  expect tab.texts(css("#arena .name b")) == ["Bomb", "Press Space", "Release B"]
  play(tab, "0+b 33+space 66-b")
  expect results(tab) == ["start", "hit", "2 late"]
}

test "a half-filled form isn't saved, and says what it lacks" {
  tab = open_tab("/")
  tab.click("New trick")
  expect problems(tab) == []
  tab.click("Save")
  expect problems(tab) == ["Give the trick a name."]
  tab.type("Name", "Half")
  set_key(tab, 1, "a")
  expect problems(tab) == ["Input 2: Choose its key."]
  tab.click("Key for input 2")
  tab.click(css(".listening button", text: "↑"))
  set_window(tab, 2, "4", "soon")
  tab.click("Save")
  expect problems(tab) == ["Input 2: Give its first and last frames, from 0 to 3600."]
}

test "the trick's keys don't start an attempt while it's being edited" {
  tab = open_tab("/")
  tab.click("Edit")
  tab.press_in("Add an input", "right")
  set_key(tab, 4, "right")
  wait(2s)
  expect headline(tab) == "Ready when you are"
}

test "Escape stops listening for a key, and then asks before it discards anything" {
  tab = open_tab("/")
  tab.click("Edit")
  tab.type("Name", "Changed")
  set_key(tab, 2, "escape")
  expect tab.texts(css(".choose"))[1] == "X" and not tab.is_visible("Discard")
  tab.press("escape")
  tab.click("Keep editing")
  expect tab.value("Name") == "Changed"
  tab.click("Cancel")
  tab.click("Discard")
  expect tab.count(css("dialog")) == 0 and tab.texts(css(".picker b")) == ["Ledge skip"]
}

test "typing in a field doesn't set a key that was left waiting" {
  tab = open_tab("/")
  tab.click("Edit")
  tab.click("Key for input 2")
  tab.type("Name of input 2", "Hop")
  expect tab.value("Name of input 2") == "Hop" and tab.texts(css(".choose"))[1] == "X"
}

test "removing an input leaves the right fields in the others" {
  tab = open_tab("/")
  tab.click("Edit")
  tab.click("Remove input 4")
  expect tab.value("Name of input 4") == "Wall kick"
    and tab.value("First frame for input 4") == "19"
  expect problems(tab) == ["Input 4: Choose an earlier input to time it from."]
  tab.type("Reference for input 4", "2. Jump")
  tab.click("Save")
  expect tab.texts(css(".link-name"))[2] == "Wall kick 19–23 after Jump"
}

test "no input can be added to a trick that has 24" {
  set_time_limit(120s)
  tab = open_with(chain(24))
  tab.click("Edit")
  expect tab.is_disabled("Add an input")
  tab.click("Remove input 24")
  expect not tab.is_disabled("Add an input")
}

test "inputs can be put in another order" {
  tab = open_tab("/")
  tab.click("Edit")
  move_down(tab, 3)
  tab.click("Save")
  expect tab.texts(css(".link-name"))[1..] == [
    "Air dash 29–31 after Jump",
    "Cut the jump 9–15 after Jump",
    "Wall kick 19–23 after Air dash",
  ]
}

test "Escape asks before it discards a recording" {
  tab = open_tab("/")
  tab.click("New trick")
  tab.click("Record it instead")
  play(tab, "0+a 5-a 10+b 15-b")
  tab.press("escape")
  tab.click("Keep editing")
  expect tab.texts(css(".caps kbd")) == ["A", "B"]
}

type Work = nothing | typed | being_recorded | recorded
type Exit = escape | reload

test "leaving the editor asks first, just when there's work in it to lose" {
  set_time_limit(120s)
  (work, exit) = (each(Work.all), each(Exit.all))
  tab = open_tab("/")
  tab.click(each("Edit", "New trick"))
  if work == :typed { tab.type("Name", "Gap skip") }
  if work is :being_recorded | :recorded {
    tab.click("Record it instead")
    play(tab, "0+a 5-a 10+b 15-b")
    if work == :recorded { tab.click("Use these inputs") }
  }

  if exit == :escape { tab.press("escape") } else { tab.reload() }
  has_asked = tab.is_visible("Discard your changes?") or tab.browser_messages() == ["Leave site?"]
  expect has_asked == (work != :nothing)
}

test "the editor warns before it replaces an edit from another tab" {
  (tab, other) = (open_tab("/"), open_tab("/"))
  tab.click("Edit")
  other.click("Edit")
  set_window(other, 4, "20", "40")
  other.click("Save")
  wait(1s)
  expect tab.texts(css("dialog .warning")) == [replaces]
}

const replaces = "This trick has been changed in another tab. Saving will replace those changes."

type Meanwhile = nothing | opens_another | edits_another | renames_it | drills_it

test "whatever another tab does, the editor's warnings are about the trick that's in it" {
  set_time_limit(120s)
  (meanwhile, changes_timings) = (each(Meanwhile.all), each(false, true))
  (tab, other) = (open_tab("/"), open_tab("/"))
  play(tab, "0+right 2+x 3-x 4+c 5+x")
  tab.click("Edit")
  if meanwhile is :opens_another | :edits_another { choose(other, "Slide cancel") }
  if meanwhile == :drills_it { other.click("Drill Jump") }
  if meanwhile is :edits_another | :renames_it {
    other.click("Edit")
    other.type("Name", "Renamed")
    other.click("Save")
  }

  wait(1s)
  if changes_timings { set_window(tab, 4, "20", "40") }
  expect warnings(tab).has(replaces) == (meanwhile == :renames_it)
  expect warnings(tab).any(text => text.contains("the 1 attempt that you've made"))
    == changes_timings
}

test "a frame rate with too many decimals is refused for that reason" {
  tab = open_tab("/")
  tab.click("Edit")
  tab.type("Frames a second", "59.7275")
  expect problems(tab) == ["Use from 10 to 240 frames a second, with at most two decimals."]
  tab.type("Frames a second", "59.73")
  tab.click("Save")
  expect tab.texts(css(".picker small")) == ["59.73 fps"]
}

test "the editor warns of cues that can't be followed, and still saves the trick" {
  tab = open_tab("/")
  tab.click("New trick")
  tab.type("Name", "Double tap")
  tab.click("Add an input")
  for input in 1..=3 { set_key(tab, input, "a") }
  tab.type("Press or release for input 2", "release")
  set_window(tab, 2, "9", "15")
  tab.type("Reference for input 3", "1. Press A")
  clash = "Press A (input 3) is due no later than Release A (input 2) on the same key, "
    + "so their cues can't be followed."

  // The release is due on frame 12.
  for (earliest, latest) in [("13", "14"), ("12", "13")] {
    set_window(tab, 3, earliest, latest)
    expect warnings(tab) == []
  }

  for (earliest, latest) in [("12", "12"), ("9", "10")] {
    set_window(tab, 3, earliest, latest)
    expect warnings(tab) == [clash]
  }

  tab.click("Save")
  expect results(tab) == ["start", "9–15 f", "9–10 f"]
  play(tab, "0+a 9-a 10+a")
  expect headline(tab) == "Landed!"
}

test "each clash of cues has its own warning" {
  tab = open_with(a_then([
    release("A", after(0, 9, 15)), press("B", after(0, 1, 1)), press("A", after(2, 8, 10)),
    release("A", after(0, 0, 12)),
  ]))
  tab.click("Edit")
  expect warnings(tab).map(text => Text(text.cut_text(" on the same").0)) == [
    "A (input 4) is due no later than Release A (input 2)",
    "Release A (input 5) is due no later than A (input 4)",
  ]
  tab.click("Remove input 5")
  expect warnings(tab).size == 1
}

test "no sample trick has a warning" {
  tab = open_tab("/")
  choose(tab, each("Ledge skip", "Slide cancel", "Triple hop"))
  expect save_edit(tab, () => {}) == []
}
