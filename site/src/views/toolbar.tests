import test_tabs { BrowserTab, css, open_tab, role, wait }
import ../helpers/playing { Silence, TestClock, choose, ledge_skip, play, scores }
import ../keyboard { KeyClock }
import ../speaker { Speaker }

with test_tabs, Speaker = Silence {}, KeyClock = TestClock {}

fn pick(tab: BrowserTab, item: Str, answer: Str) {
  tab.click("More")
  tab.click(item)
  tab.click(answer)
}

test "erasing a trick's attempts needs a yes, and leaves other tricks' alone" {
  tab = open_tab("/")
  ledge_skip(tab)
  choose(tab, "Triple hop")
  play(tab, "0+space 5-space 30+space 35-space 66+space 70-space")
  pick(tab, "Erase its attempts", "Cancel")
  expect scores(tab)[1] == "All time 100% 1 of 1"
  pick(tab, "Erase its attempts", "Erase")
  wait(1s)
  tab.reload()
  expect scores(tab)[1] == "All time – 0 of 0"
  choose(tab, "Ledge skip")
  expect scores(tab)[1] == "All time 100% 1 of 1"
}

test "deleting a trick opens another, and the last one can't be deleted" {
  tab = open_tab("/")
  ledge_skip(tab, kick: 4)
  pick(tab, "Delete this trick", "Delete")
  expect tab.texts(css(".picker b")) == ["Slide cancel"]
  pick(tab, "Delete this trick", "Delete")
  tab.click("More")
  expect tab.is_disabled(role(:menuitem, "Delete this trick"))
}

// Lands the Slide cancel and then the Ledge skip, which is left open.
fn land_two_tricks(tab: BrowserTab) {
  choose(tab, "Slide cancel")
  play(tab, "0+down 18+c 27-down 32+x 33-x 33-c")
  choose(tab, "Ledge skip")
  ledge_skip(tab)
}

test "deleting a trick needs a yes, and leaves the next one's attempts alone" {
  tab = open_tab("/")
  land_two_tricks(tab)
  pick(tab, "Delete this trick", "Cancel")
  expect tab.texts(css(".picker b")) == ["Ledge skip"] and scores(tab)[1] == "All time 100% 1 of 1"
  pick(tab, "Delete this trick", "Delete")
  expect tab.texts(css(".picker b")) == ["Slide cancel"]
  expect scores(tab)[1] == "All time 100% 1 of 1"
}

test "a yes erases the trick that was asked about, though another tab has opened a different one" {
  for (item, answer) in [("Erase its attempts", "Erase"), ("Delete this trick", "Delete")] {
    (first, second) = (open_tab("/", browser: answer), open_tab("/", browser: answer))
    land_two_tricks(first)
    first.click("More")
    first.click(item)
    choose(second, "Slide cancel")
    wait(1s)
    first.click(answer)
    expect first.texts(css(".picker b")) == ["Slide cancel"]
    expect scores(first)[1] == "All time 100% 1 of 1"
    first.click("Trick")
    if answer == "Delete" {
      expect first.texts(role(:option)) == ["Slide cancel", "Triple hop"]
    } else {
      first.click(role(:option, "Ledge skip"))
      expect scores(first)[1] == "All time – 0 of 0"
    }
  }
}

test "a trick that's shortened in another tab drops the attempt in this one" {
  (first, second) = (open_tab("/"), open_tab("/"))
  ledge_skip(first, kick: 4)
  second.click("Edit")
  second.click("Remove input 5")
  play(first, "0+right 30+x")
  second.click("Save")
  wait(2s)
  expect first.texts(css("#arena .name b")).size == 4
  expect first.has_text(css(".uncounted"), "That leaves out 1.")
}

test "a trick that begins with the down arrow can be played after its link is copied" {
  tab = open_tab("/")
  choose(tab, "Slide cancel")
  tab.click("More")
  tab.click("Copy a link to this trick")
  play(tab, "0+down 18+c 27-down 32+x")
  expect scores(tab)[1] == "All time 100% 1 of 1"
}

test "every item of the menu hands the keys back to the trick" {
  tab = open_tab("/")
  tab.click("More")
  items = tab.texts(role(:menuitem))
  expect items.size == 3
  tab.click(items[each(0..items.size)])
  if tab.count(css("dialog")) > 0 { tab.click(css("dialog button:nth-of-type({each(1, 2)})")) }
  expect tab.is_focused(css("#arena"))
}
