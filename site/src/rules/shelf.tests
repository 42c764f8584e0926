import ./drill { Drill }
import ./entry { Drilling }
import ./samples { ledge_skip }

const drilling = Drilling { drill: Drill(3, []), began: Moment.from_ms(0) }

// An edit of the Ledge skip that keeps its five inputs in their places.
fn in_place(trick: Trick) -> Revision {
  Revision { trick, input_ids: [0, 1, 2, 3, 4], has_attempts: false }
}

fn drill_after(edit_trick: fn(edit Trick)) -> Drilling? {
  var shelf = copy starter, edited = copy ledge_skip
  shelf.change("ledge-skip", entry => entry.drilling = copy drilling)
  edit_trick(edit edited)
  shelf.revise("ledge-skip", in_place(edited))
  shelf.open_entry().drilling
}

test "a drill outlasts a new key, but not a new rate or another link's new reference" {
  expect drill_after(trick => trick.steps[3].key.code = "KeyV") == drilling
  expect drill_after(trick => trick.rate = 59.94) is none
  expect drill_after(trick => if edit trick.steps[4].link is some(link) { link.reference = 2 })
    is none
}

test "a change goes to the trick that it names, and nowhere if that has gone" {
  var shelf = copy starter
  shelf.change("gone", entry => entry.drilling = copy drilling)
  expect shelf == starter
  shelf.change("slide-cancel", entry => entry.drilling = copy drilling)
  expect shelf.entries.map(entry => entry.drilling) == [none, drilling, none]
}

test "a speed is one trick's own, and outlasts an edit that makes it a different trick" {
  var shelf = copy starter
  shelf.set_speed("gone", :half)
  expect shelf == starter
  shelf.set_speed("ledge-skip", :half)
  shelf.revise("ledge-skip", in_place(Trick { ..ledge_skip, rate: 30 }))
  shelf.add("new", ledge_skip)
  expect shelf.entries.map(entry => entry.plan().speed) == [:half, :full, :full, :full]
}

test "an edit of a trick that has gone adds it afresh" {
  var shelf = copy starter
  shelf.revise("gone", in_place(ledge_skip))
  expect shelf.entries == starter.entries + [Entry { id: "gone", trick: ledge_skip }]
  expect shelf.open_id == "gone"
}
