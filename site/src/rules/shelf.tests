import ./samples { ledge_skip }

const drilling = Drilling { drill: Drill(3, []), began: Moment.from_ms(0) }

fn drill_after(edit_trick: fn(edit Trick)) -> Drilling? {
  var shelf = copy starter, edited = copy ledge_skip
  shelf.change("ledge-skip", entry => entry.drilling = copy drilling)
  edit_trick(edit edited)
  shelf.put("ledge-skip", edited, [0, 1, 2, 3, 4], false)
  shelf.open_entry().drilling
}

test "a drill outlasts a new key, but not a new rate or another link's new reference" {
  expect drill_after(trick => trick.steps[3].key.code = "KeyV") == drilling
  expect drill_after(trick => trick.rate = 59.94) is none
  expect drill_after(trick => if edit trick.steps[4].link is some(link) { link.reference = 2 })
    is none
}

test "a change goes to the trick that it names, and nowhere if that has gone" {
  var shelf = copy starter
  shelf.change("gone", entry => entry.drilling = copy drilling)
  expect shelf == starter
  shelf.change("slide-cancel", entry => entry.drilling = copy drilling)
  expect shelf.entries.map(entry => entry.drilling) == [none, drilling, none]
}

test "an attempt with no lineup goes by the first input that each position had" {
  four = Trick { ..ledge_skip, steps: ledge_skip.steps[..4].list() }

  // An earlier version added the fifth input.
  restored = Entry {
    id: "",
    trick: ledge_skip,
    first_lineup: Entry { id: "", trick: four }.lineup(),
  }

  expect restored.has_inputs(none)
  expect restored.edited(four, [0, 1, 2, 3]).has_inputs(none)
  expect not restored.edited(ledge_skip, [0, 1, 2, 3, 5]).has_inputs(none)
  back = restored.edited(four, [0, 1, 2, 3]).saved_as(ledge_skip, [0, 1, 2, 3, none], true)
  expect back.has_inputs(none)
}

test "an added input inherits no attempt that an earlier version saved" {
  four = Trick { ..ledge_skip, steps: ledge_skip.steps[..4].list() }
  added = Entry { id: "", trick: four }.saved_as(ledge_skip, [0, 1, 2, 3, none], true)
  for entry in [added, added.edited(ledge_skip, added.input_ids)] {
    expect not entry.has_inputs(none)
    for id in 4..most_steps {
      expect not entry.has_inputs(Entry { ..entry, input_ids: [0, 1, 2, 3, id] }.lineup())
    }
  }
}

test "a speed is one trick's own, and outlasts an edit that makes it a different trick" {
  var shelf = copy starter
  shelf.set_speed("gone", :half)
  expect shelf == starter
  shelf.set_speed("ledge-skip", :half)
  shelf.put("ledge-skip", Trick { ..ledge_skip, rate: 30 }, [0, 1, 2, 3, 4], false)
  shelf.put("new", ledge_skip, [], false)
  expect shelf.entries.map(entry => entry.plan().speed) == [:half, :full, :full, :full]
}
