// Which attempts count after an edit, and which come back when it's undone.
import test_tabs { BrowserTab, css, open_tab, wait }
import ./helpers/drilling { c_late, drill_results, open_abc, pass_drill }
import ./helpers/editing { ends_drill_of, move_down, save_edit, set_key, set_window, warnings }
import ./helpers/old_saves { attempt_with_no_lineup }
import ./helpers/playing { Silence, TestClock, ledge_skip, open_with, play, results, scores }
import ./keyboard { KeyClock }
import ./rules/helpers { a_then, after, press }
import ./speaker { Speaker }

with test_tabs, Speaker = Silence {}, KeyClock = TestClock {}

const twins = a_then([press("B", after(0, 10, 12)), press("C", after(0, 10, 12))])

fn sets_aside(attempts: Str, with_these: Str = "inputs") -> List<Text> {
  [
    "With these {with_these}, the {attempts} that you've made won't count. "
      + "Nothing is erased, in case you change them back.",
  ]
}

test "widening a window can't improve the rate, and changing it back restores the old one" {
  tab = open_tab("/")
  ledge_skip(tab)
  ledge_skip(tab, dash: 3)
  tab.click("Edit")
  set_window(tab, 4, "20", "40")
  expect warnings(tab) == sets_aside("2 attempts", with_these: "timings")
  tab.click("Save")
  expect scores(tab)[1] == "All time – 0 of 0"
  ledge_skip(tab, dash: 3)
  tab.click("Edit")
  set_window(tab, 4, "29", "31")
  tab.click("Save")
  expect scores(tab)[1] == "All time 50% 1 of 2"
}

test "a new name or key keeps the rate and the drill, and a new window ends the drill" {
  tab = open_tab("/")
  ledge_skip(tab)
  tab.click("Drill Wall kick")
  tab.click("Edit")
  tab.type("Name", "Gap skip")
  set_key(tab, 4, "v")
  expect tab.count(css("dialog .warning")) == 0
  tab.click("Save")
  expect scores(tab)[1] == "All time 100% 1 of 1" and tab.count(css(".drill")) == 1
  tab.click("Edit")
  tab.click("Remove input 5")
  tab.click("Save")
  expect tab.count(css(".drill")) == 0 and results(tab).size == 4
}

test "a new order sets the attempts aside and ends the drill, until it's changed back" {
  set_time_limit(120s)
  tab = open_with(twins)
  for _ in 0..5 { play(tab, "0+a 11+b 16+c 20-a 20-b 20-c") }
  tab.click("Drill C")
  expect save_edit(tab, () => move_down(tab, 2)) == [ends_drill_of("C")] + sets_aside("5 attempts")
  for _ in 0..2 {
    expect tab.count(css(".drill")) == 0 and tab.texts(css(".coach h3")) == ["5 attempts to go"]
    expect scores(tab)[1] == "All time – 0 of 0"
    wait(1s)
    tab.reload()
  }

  expect save_edit(tab, () => move_down(tab, 2)) == []
  expect scores(tab)[1] == "All time 0% 0 of 5" and tab.texts(css(".coach h3")) == ["C"]
  warned = save_edit(tab, () => {
    tab.type("Name of input 3", "Dodge")
    set_key(tab, 3, "d")
  })

  expect warned == []
  expect scores(tab)[1] == "All time 0% 0 of 5" and tab.texts(css(".coach h3")) == ["Dodge"]
}

test "making a release a press sets the attempts aside, until it's changed back" {
  tab = open_tab("/")
  if each(false, true) {
    tab.store_file("attempts/old", attempt_with_no_lineup.bytes)
    tab.reload()
  } else {
    ledge_skip(tab)
  }

  expect scores(tab)[1] == "All time 100% 1 of 1"
  warned = save_edit(tab, () => tab.type("Press or release for input 3", "press"))
  wait(1s)
  tab.reload()
  expect scores(tab)[1] == "All time – 0 of 0" and warned == sets_aside("1 attempt")
  expect save_edit(tab, () => tab.type("Press or release for input 3", "release")) == []
  expect scores(tab)[1] == "All time 100% 1 of 1"
}

type Edit = move | flip | rename | rekey

test "after any two edits, a trick has just the attempts that were made with its inputs" {
  set_time_limit(5m)
  edits = [each(Edit.all), each(Edit.all)]
  tab = open_with(a_then(twins.steps[1..].list() + [press("A", after(0, 20, 22))]))
  var is_moved = false, is_flipped = false, made_with = List<(Bool, Bool)>()
  for change in edits {
    play(tab, "0+a 1+b 1+c 1+d 2-a 2-b 2-c 2-d 3+a 4-a")
    made_with.push((is_moved, is_flipped))
    if change == :move { is_moved = not is_moved }
    if change == :flip { is_flipped = not is_flipped }
    warned = save_edit(tab, () => match change {
      :move => move_down(tab, 2)
      :flip =>
        tab.type("Press or release for input 4", if is_flipped { "release" } else { "press" })
      :rename => tab.type("Name of input 2", "C")
      :rekey => set_key(tab, 2, "d")
    })

    own = made_with.count(inputs => inputs == (is_moved, is_flipped))
    expect scores(tab)[1].ends_with(" 0 of {own}")
    expect warned.size == Int(change is :move | :flip)
  }
}

test "recording a trick again keeps its attempts, unless the order or the keys are new" {
  tab = open_with(a_then([press("B", after(0, 8, 12)), press("C", after(1, 8, 12))]))
  play(tab, "0+a 10+b 20+c 25-a 25-b 25-c")
  for (second, third, own) in [
    ("b", "c", 1), ("c", "b", 0), ("d", "e", 0), ("e", "d", 0), ("b", "c", 1),
  ] {
    save_edit(tab, () => {
      tab.click("Record it instead")
      play(tab, "0+a 10+{second} 20+{third} 25-a 25-{second} 25-{third}")
      tab.click("Use these inputs")
    })

    expect scores(tab)[1].ends_with(" {own} of {own}")
  }
}

fn remove(tab: BrowserTab, inputs: [Int]) {
  save_edit(tab, () => for input in inputs { tab.click("Remove input {input}") })
}

// The new input is this one by number, and is timed from the one before it.
fn add(tab: BrowserTab, input: Int, key: Str, earliest: Str = "10", latest: Str = "14") {
  tab.click("Add an input")
  set_key(tab, input, key)
  set_window(tab, input, earliest, latest)
}

test "an input that's added back, with no name and after a reload, brings its attempts back" {
  set_time_limit(120s)
  tab = open_tab("/")
  remove(tab, [3])
  for _ in 0..6 { ledge_skip(tab) }
  remove(tab, [4])
  wait(1s)
  tab.reload()
  expect scores(tab)[1] == "All time – 0 of 0"
  save_edit(tab, () => add(tab, 4, "x", earliest: "19", latest: "23"))
  expect scores(tab)[1] == "All time 100% 6 of 6"
}

test "two inputs that are added back one at a time bring the attempts back" {
  set_time_limit(120s)
  tab = open_tab("/")
  for _ in 0..3 { ledge_skip(tab) }
  remove(tab, [5, 3])
  save_edit(tab, () => add(tab, 4, "x", earliest: "19", latest: "23"))
  expect scores(tab)[1] == "All time – 0 of 0"
  save_edit(tab, () => {
    add(tab, 5, "x", earliest: "9", latest: "15")
    tab.type("Press or release for input 5", "release")
    tab.type("Reference for input 5", "2. Jump")
    move_down(tab, 4)
    move_down(tab, 3)
  })

  expect scores(tab)[1] == "All time 100% 3 of 3"
}

// The trick was A, B, C and D, with C late five times. It's now A, B, D and C.
fn replace_c_and_d() -> BrowserTab {
  tab = open_with(a_then([
    press("B", after(0, 10, 14)), press("C", after(1, 10, 14)), press("D", after(2, 10, 14)),
  ]))
  for _ in 0..5 { play(tab, "0+a 12+b 30+c 42+d 42-a 42-b 42-c 42-d") }
  remove(tab, [4, 3])
  save_edit(tab, () => for at, key in ["d", "c"] { add(tab, at + 3, key) })
  tab
}

fn standing(tab: BrowserTab) -> List<Text> { [scores(tab)[1]] + tab.texts(css(".coach h3")) }

test "an added input isn't blamed for a removed one's misses" {
  set_time_limit(120s)
  tab = replace_c_and_d()
  expect standing(tab) == ["All time – 0 of 0", "5 attempts to go"]
  remove(tab, [4, 3])
  save_edit(tab, () => for at, key in ["c", "d"] { add(tab, at + 3, key) })
  expect standing(tab) == ["All time 0% 0 of 5", "Press C"]
}

test "new keys alone keep what counts now, and only bring an earlier save back if nothing does" {
  set_time_limit(120s)
  (is_played, expected) = each((false, "All time 0% 0 of 5"), (true, "All time 100% 1 of 1"))
  tab = replace_c_and_d()
  if is_played { play(tab, "0+a 12+b 24+d 36+c 36-a 36-b 36-c 36-d") }
  warned = save_edit(tab, () => for at, key in ["c", "d"] { set_key(tab, at + 3, key) })
  expect warned == [] and scores(tab)[1] == expected

  // It's now the latest save with these keys.
  remove(tab, [4])
  save_edit(tab, () => add(tab, 4, "d"))
  expect scores(tab)[1] == expected
}

test "a drill's result comes back with its attempts" {
  set_time_limit(120s)
  tab = open_abc()
  c_late(tab, 5)
  pass_drill(tab, "C")
  passed = drill_results(tab)
  remove(tab, [3])
  save_edit(tab, () => add(tab, 3, "d", latest: "12"))
  expect passed.size == 1 and drill_results(tab) == []
  remove(tab, [3])
  save_edit(tab, () => {
    add(tab, 3, "c", latest: "12")
    tab.type("Name of input 3", "C")
  })

  expect drill_results(tab) == passed
}

test "two tabs that each add an input don't take them for the same one" {
  set_time_limit(120s)
  (tab, other) = (open_abc(), open_tab("/"))
  other.click("Edit")
  add(other, 4, "e")
  save_edit(tab, () => add(tab, 4, "d"))
  play(tab, "0+a 22+b 33+c 45+d 45-a 45-b 45-c 45-d")
  wait(1s)
  expect scores(tab)[1] == "All time 100% 1 of 1"
  other.click("Save")
  expect scores(other)[1] == "All time – 0 of 0"
}
