import ./samples { ledge_skip, slide_cancel, triple_hop }

fn from_trick(trick: Trick) -> Draft { from_entry(Entry { id: "", trick }) }

fn revision_of(draft: Draft) -> Revision {
  draft.revision(true) else panic("the draft has a problem")
}

fn problem_after(change: fn(edit Draft)) -> (Int?, Text) {
  var draft = from_trick(ledge_skip)
  change(edit draft)
  problem = draft.problem() else return (none, "none")
  (problem.line, problem.message)
}

test "a trick comes back from its draft unchanged" {
  for sample in [ledge_skip, slide_cancel, triple_hop] {
    expect from_trick(sample).trick() == sample
  }
}

test "a blank name, a wild rate and a single input are refused" {
  expect problem_after(it => it.name = "  ").1 == "Give the trick a name."
  expect problem_after(it => it.rate = 9.99).1
    == "Use from 10 to 240 frames a second, with at most two decimals."
  expect problem_after(it => it.lines.truncate(1)).1 == "A trick has from 2 to 24 inputs."
}

test "a window needs both of its frames, in order" {
  expect problem_after(it => it.lines[3].earliest = none).0 == 3
  expect problem_after(it => it.lines[3].earliest = -1).0 == 3
  expect problem_after(it => it.lines[3].latest = 3601).0 == 3
  expect problem_after(it => it.lines[3].earliest = 32).1 == "Its first frame is after its last."
  expect problem_after(it => it.lines[3].earliest = 31).1 == "none"
}

test "removing a reference isn't mended by a guess" {
  expect problem_after(it => it.remove_line(3)) == (4, "Choose an earlier input to time it from.")
  expect problem_after(it => it.remove_line(2)).1 == "none"
}

test "a reference follows its line when lines are moved" {
  var draft = from_trick(ledge_skip)
  draft.lines.swap(2, 3)
  expect draft.trick().steps[4].link?.reference == 2
  draft.lines.swap(1, 2)
  expect draft.problem()?.line == 3
}

test "an input that's removed and typed in again is the same one, even after a save" {
  var entry = Entry { id: "", trick: ledge_skip }, draft = from_trick(ledge_skip)
  cut = draft.lines[2]
  draft.remove_line(2)
  if each(false, true) {
    entry = entry.saved_as(revision_of(draft))
    draft = from_entry(entry)
  }

  draft.lines.insert(2, Line { ..cut, id: 9, input_id: none })
  expect entry.ids_for(revision_of(draft)) == [0, 1, 2, 3, 4]
}

test "two inputs that trade names and keys haven't changed places" {
  var draft = from_trick(ledge_skip)
  (dash, kick) = (draft.lines[3], draft.lines[4])
  draft.lines[3] = Line { ..dash, label: kick.label, button: kick.button }
  draft.lines[4] = Line { ..kick, label: dash.label, button: dash.button }
  expect revision_of(draft).input_ids == [0, 1, 2, 3, 4]
}

test "a key can't be released unless it's down" {
  expect problem_after(it => it.lines[3].edge = :release)
    == (3, "C isn't down at that point, so it can't be released.")
}

test "a key's steps have to be possible in their order" {
  // The jump is cut from 9 frames after the jump, and so the kick can't be sooner than that.
  expect problem_after(it => kick_after_jump(edit it, 8)).0 == 4
  expect problem_after(it => kick_after_jump(edit it, 9)).1 == "none"
}

fn kick_after_jump(edit draft: Draft, frame: Int) {
  draft.lines[4] = Line { ..draft.lines[4], reference: 1, earliest: frame, latest: frame }
}

type Position = Int where 0 <= it < 5

type Change =
  | swap(Position, Position)
  | flip(Position)
  | refer(Position, Position)
  | remove(Position)
  | add

test "however it's changed, a draft gives a whole trick or says what's wrong" (
  changes: List<Change>,
) {
  var draft = from_trick(ledge_skip)
  for change in changes {
    size = draft.lines.size
    match change {
      :swap(a, b) if a < size and b < size => draft.lines.swap(a, b)
      :flip(at) if at < size => draft.lines[at].edge = :release
      :refer(at, id) if at < size => draft.lines[at].reference = id
      :remove(id) => draft.remove_line(id)
      else => draft.add_line()
    }

    if draft.problem() is none {
      ids = Entry { id: "", trick: ledge_skip }.ids_for(revision_of(draft))
      expect Set.of(ids).size == draft.lines.size
      expect draft.trick().steps.map(step => step.label) == draft.lines.map(line => line.title())
    }
  }
}
