import test_tabs { BrowserTab, css, open_tab, wait }
import ../helpers/editing { ends_drill_of, move_down, save_edit, set_key, set_window, warnings }
import ../helpers/old_saves { attempt_with_no_lineup }
import ../helpers/playing {
  Silence, TestClock, choose, headline, ledge_skip, open_with, play, results, scores,
}
import ../keyboard { KeyClock }
import ../rules/helpers { a_then, after, chain, press, release }
import ../speaker { Speaker }

with test_tabs, Speaker = Silence {}, KeyClock = TestClock {}

fn problems(tab: BrowserTab) -> List<Text> { tab.texts(css("dialog [role=alert]")) }

test "a new trick is described, played at its own frame rate, and kept" {
  tab = open_tab("/")
  tab.click("New trick")
  tab.type("Name", "Bomb boost")
  tab.type("Frames a second", "20")
  tab.type("Name of input 1", "Bomb")
  set_key(tab, 1, "b")
  set_key(tab, 2, "space")
  set_window(tab, 2, "10", "11")
  tab.click("Add an input")
  set_key(tab, 3, "b")
  tab.type("Press or release for input 3", "release")
  tab.type("Reference for input 3", "1. Bomb")
  set_window(tab, 3, "20", "20")
  tab.click("Save")

  tab.reload()
  expect tab.texts(css("#arena .name b")) == ["Bomb", "Press Space", "Release B"]
  play(tab, "0+b 33+space 66-b")
  expect results(tab) == ["start", "hit", "2 late"]
}

test "a half-filled form isn't saved, and says what it lacks" {
  tab = open_tab("/")
  tab.click("New trick")
  expect problems(tab) == []
  tab.click("Save")
  expect problems(tab) == ["Give the trick a name."]
  tab.type("Name", "Half")
  set_key(tab, 1, "a")
  expect problems(tab) == ["Input 2: Choose its key."]
  tab.click("Key for input 2")
  tab.click(css(".listening button", text: "↑"))
  set_window(tab, 2, "4", "soon")
  tab.click("Save")
  expect problems(tab) == ["Input 2: Give its first and last frames, from 0 to 3600."]
}

test "the trick's keys don't start an attempt while it's being edited" {
  tab = open_tab("/")
  tab.click("Edit")
  tab.press_in("Add an input", "right")
  set_key(tab, 4, "right")
  wait(2s)
  expect headline(tab) == "Ready when you are"
}

test "Escape stops listening for a key, and then asks before it discards anything" {
  tab = open_tab("/")
  tab.click("Edit")
  tab.type("Name", "Changed")
  set_key(tab, 2, "escape")
  expect tab.texts(css(".choose"))[1] == "X" and not tab.is_visible("Discard")
  tab.press("escape")
  tab.click("Keep editing")
  expect tab.value("Name") == "Changed"
  tab.click("Cancel")
  tab.click("Discard")
  expect tab.count(css("dialog")) == 0 and tab.texts(css(".picker b")) == ["Ledge skip"]
}

test "typing in a field doesn't set a key that was left waiting" {
  tab = open_tab("/")
  tab.click("Edit")
  tab.click("Key for input 2")
  tab.type("Name of input 2", "Hop")
  expect tab.value("Name of input 2") == "Hop" and tab.texts(css(".choose"))[1] == "X"
}

test "removing an input leaves the right fields in the others" {
  tab = open_tab("/")
  tab.click("Edit")
  tab.click("Remove input 4")
  expect tab.value("Name of input 4") == "Wall kick"
    and tab.value("First frame for input 4") == "19"
  expect problems(tab) == ["Input 4: Choose an earlier input to time it from."]
  tab.type("Reference for input 4", "2. Jump")
  tab.click("Save")
  expect tab.texts(css(".link-name"))[2] == "Wall kick 19–23 after Jump"
}

test "no input can be added to a trick that has 24" {
  set_time_limit(120s)
  tab = open_with(chain(24))
  tab.click("Edit")
  expect tab.is_disabled("Add an input")
  tab.click("Remove input 24")
  expect not tab.is_disabled("Add an input")
}

test "inputs can be put in another order" {
  tab = open_tab("/")
  tab.click("Edit")
  move_down(tab, 3)
  tab.click("Save")
  expect tab.texts(css(".link-name"))[1..] == [
    "Air dash 29–31 after Jump",
    "Cut the jump 9–15 after Jump",
    "Wall kick 19–23 after Air dash",
  ]
}

test "widening a window can't improve the rate, and changing it back restores the old one" {
  tab = open_tab("/")
  ledge_skip(tab)
  ledge_skip(tab, dash: 3)
  tab.click("Edit")
  set_window(tab, 4, "20", "40")
  expect warnings(tab) == sets_aside("2 attempts", with_these: "timings")
  tab.click("Save")
  expect scores(tab)[1] == "All time – 0 of 0"
  ledge_skip(tab, dash: 3)
  tab.click("Edit")
  set_window(tab, 4, "29", "31")
  tab.click("Save")
  expect scores(tab)[1] == "All time 50% 1 of 2"
}

test "a new name or key keeps the rate and the drill, and a new window ends the drill" {
  tab = open_tab("/")
  ledge_skip(tab)
  tab.click("Drill Wall kick")
  tab.click("Edit")
  tab.type("Name", "Gap skip")
  set_key(tab, 4, "v")
  expect tab.count(css("dialog .warning")) == 0
  tab.click("Save")
  expect scores(tab)[1] == "All time 100% 1 of 1" and tab.count(css(".drill")) == 1
  tab.click("Edit")
  tab.click("Remove input 5")
  tab.click("Save")
  expect tab.count(css(".drill")) == 0 and results(tab).size == 4
}

test "Escape asks before it discards a recording" {
  tab = open_tab("/")
  tab.click("New trick")
  tab.click("Record it instead")
  play(tab, "0+a 5-a 10+b 15-b")
  tab.press("escape")
  tab.click("Keep editing")
  expect tab.texts(css(".caps kbd")) == ["A", "B"]
}

type Work = nothing | typed | being_recorded | recorded
type Exit = escape | reload

test "leaving the editor asks first, just when there's work in it to lose" {
  set_time_limit(120s)
  (work, exit) = (each(Work.all), each(Exit.all))
  tab = open_tab("/")
  tab.click(each("Edit", "New trick"))
  if work == :typed { tab.type("Name", "Gap skip") }
  if work is :being_recorded | :recorded {
    tab.click("Record it instead")
    play(tab, "0+a 5-a 10+b 15-b")
    if work == :recorded { tab.click("Use these inputs") }
  }

  if exit == :escape { tab.press("escape") } else { tab.reload() }
  has_asked = tab.is_visible("Discard your changes?") or tab.browser_messages() == ["Leave site?"]
  expect has_asked == (work != :nothing)
}

test "the editor warns before it replaces an edit from another tab" {
  (tab, other) = (open_tab("/"), open_tab("/"))
  tab.click("Edit")
  other.click("Edit")
  set_window(other, 4, "20", "40")
  other.click("Save")
  wait(1s)
  expect tab.texts(css("dialog .warning")) == [replaces]
}

const replaces = "This trick has been changed in another tab. Saving will replace those changes."

type Meanwhile = nothing | opens_another | edits_another | renames_it | drills_it

test "whatever another tab does, the editor's warnings are about the trick that's in it" {
  set_time_limit(120s)
  (meanwhile, changes_timings) = (each(Meanwhile.all), each(false, true))
  (tab, other) = (open_tab("/"), open_tab("/"))
  play(tab, "0+right 2+x 3-x 4+c 5+x")
  tab.click("Edit")
  if meanwhile is :opens_another | :edits_another { choose(other, "Slide cancel") }
  if meanwhile == :drills_it { other.click("Drill Jump") }
  if meanwhile is :edits_another | :renames_it {
    other.click("Edit")
    other.type("Name", "Renamed")
    other.click("Save")
  }

  wait(1s)
  if changes_timings { set_window(tab, 4, "20", "40") }
  expect warnings(tab).has(replaces) == (meanwhile == :renames_it)
  expect warnings(tab).any(text => text.contains("the 1 attempt that you've made"))
    == changes_timings
}

test "a frame rate with too many decimals is refused for that reason" {
  tab = open_tab("/")
  tab.click("Edit")
  tab.type("Frames a second", "59.7275")
  expect problems(tab) == ["Use from 10 to 240 frames a second, with at most two decimals."]
  tab.type("Frames a second", "59.73")
  tab.click("Save")
  expect tab.texts(css(".picker small")) == ["59.73 fps"]
}

const twins = a_then([press("B", after(0, 10, 12)), press("C", after(0, 10, 12))])

fn sets_aside(attempts: Str, with_these: Str = "inputs") -> List<Text> {
  [
    "With these {with_these}, the {attempts} that you've made won't count. "
      + "Nothing is erased, in case you change them back.",
  ]
}

test "a new order sets the attempts aside and ends the drill, until it's changed back" {
  set_time_limit(120s)
  tab = open_with(twins)
  for _ in 0..5 { play(tab, "0+a 11+b 16+c 20-a 20-b 20-c") }
  tab.click("Drill C")
  expect save_edit(tab, () => move_down(tab, 2)) == [ends_drill_of("C")] + sets_aside("5 attempts")
  for _ in 0..2 {
    expect tab.count(css(".drill")) == 0 and tab.texts(css(".coach h3")) == ["5 attempts to go"]
    expect scores(tab)[1] == "All time – 0 of 0"
    wait(1s)
    tab.reload()
  }

  expect save_edit(tab, () => move_down(tab, 2)) == []
  expect scores(tab)[1] == "All time 0% 0 of 5" and tab.texts(css(".coach h3")) == ["C"]
  warned = save_edit(tab, () => {
    tab.type("Name of input 3", "Dodge")
    set_key(tab, 3, "d")
  })

  expect warned == []
  expect scores(tab)[1] == "All time 0% 0 of 5" and tab.texts(css(".coach h3")) == ["Dodge"]
}

test "making a release a press sets the attempts aside, until it's changed back" {
  tab = open_tab("/")
  if each(false, true) {
    tab.store_file("attempts/old", attempt_with_no_lineup.bytes)
    tab.reload()
  } else {
    ledge_skip(tab)
  }

  expect scores(tab)[1] == "All time 100% 1 of 1"
  warned = save_edit(tab, () => tab.type("Press or release for input 3", "press"))
  wait(1s)
  tab.reload()
  expect scores(tab)[1] == "All time – 0 of 0" and warned == sets_aside("1 attempt")
  expect save_edit(tab, () => tab.type("Press or release for input 3", "release")) == []
  expect scores(tab)[1] == "All time 100% 1 of 1"
}

type Edit = move | flip | rename | rekey

test "after any two edits, a trick has just the attempts that were made with its inputs" {
  set_time_limit(5m)
  edits = [each(Edit.all), each(Edit.all)]
  tab = open_with(a_then(twins.steps[1..].list() + [press("A", after(0, 20, 22))]))
  var is_moved = false, is_flipped = false, made_with = List<(Bool, Bool)>()
  for change in edits {
    play(tab, "0+a 1+b 1+c 1+d 2-a 2-b 2-c 2-d 3+a 4-a")
    made_with.push((is_moved, is_flipped))
    if change == :move { is_moved = not is_moved }
    if change == :flip { is_flipped = not is_flipped }
    warned = save_edit(tab, () => match change {
      :move => move_down(tab, 2)
      :flip =>
        tab.type("Press or release for input 4", if is_flipped { "release" } else { "press" })
      :rename => tab.type("Name of input 2", "C")
      :rekey => set_key(tab, 2, "d")
    })

    own = made_with.count(inputs => inputs == (is_moved, is_flipped))
    expect scores(tab)[1].ends_with(" 0 of {own}")
    expect warned.size == Int(change is :move | :flip)
  }
}

test "recording a trick again keeps its attempts, unless the order or the keys are new" {
  tab = open_with(a_then([press("B", after(0, 8, 12)), press("C", after(1, 8, 12))]))
  play(tab, "0+a 10+b 20+c 25-a 25-b 25-c")
  for (second, third, own) in [
    ("b", "c", 1), ("c", "b", 0), ("d", "e", 0), ("e", "d", 0), ("b", "c", 1),
  ] {
    save_edit(tab, () => {
      tab.click("Record it instead")
      play(tab, "0+a 10+{second} 20+{third} 25-a 25-{second} 25-{third}")
      tab.click("Use these inputs")
    })

    expect scores(tab)[1].ends_with(" {own} of {own}")
  }
}

test "the editor warns of cues that can't be followed, and still saves the trick" {
  tab = open_tab("/")
  tab.click("New trick")
  tab.type("Name", "Double tap")
  tab.click("Add an input")
  for input in 1..=3 { set_key(tab, input, "a") }
  tab.type("Press or release for input 2", "release")
  set_window(tab, 2, "9", "15")
  tab.type("Reference for input 3", "1. Press A")
  clash = "Press A (input 3) is due no later than Release A (input 2) on the same key, "
    + "so their cues can't be followed."

  // The release is due on frame 12.
  for (earliest, latest) in [("13", "14"), ("12", "13")] {
    set_window(tab, 3, earliest, latest)
    expect warnings(tab) == []
  }

  for (earliest, latest) in [("12", "12"), ("9", "10")] {
    set_window(tab, 3, earliest, latest)
    expect warnings(tab) == [clash]
  }

  tab.click("Save")
  expect results(tab) == ["start", "9–15 f", "9–10 f"]
  play(tab, "0+a 9-a 10+a")
  expect headline(tab) == "Landed!"
}

test "each clash of cues has its own warning" {
  tab = open_with(a_then([
    release("A", after(0, 9, 15)), press("B", after(0, 1, 1)), press("A", after(2, 8, 10)),
    release("A", after(0, 0, 12)),
  ]))
  tab.click("Edit")
  expect warnings(tab).map(text => Text(text.cut_text(" on the same").0)) == [
    "A (input 4) is due no later than Release A (input 2)",
    "Release A (input 5) is due no later than A (input 4)",
  ]
  tab.click("Remove input 5")
  expect warnings(tab).size == 1
}

test "no sample trick has a warning" {
  tab = open_tab("/")
  choose(tab, each("Ledge skip", "Slide cancel", "Triple hop"))
  expect save_edit(tab, () => {}) == []
}
