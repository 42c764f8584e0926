import ../draft { Draft, Line, from_entry }
import ../helpers { a_then, after, press }
import ../samples { ledge_skip }

const four = Trick { ..ledge_skip, steps: ledge_skip.steps[..4].list() }
const adds_fifth = Revision { trick: ledge_skip, input_ids: [0, 1, 2, 3, none], has_attempts: true }

test "an attempt with no lineup goes by the first input that each position had" {
  // An earlier version added the fifth input.
  restored = Entry {
    id: "",
    trick: ledge_skip,
    first_lineup: Entry { id: "", trick: four }.lineup(),
  }

  expect restored.has_inputs(none)
  expect restored.edited(four, [0, 1, 2, 3]).has_inputs(none)
  expect not restored.edited(ledge_skip, [0, 1, 2, 3, 5]).has_inputs(none)
  back = restored.edited(four, [0, 1, 2, 3]).saved_as(adds_fifth)
  expect back.has_inputs(none)
}

test "an added input inherits no attempt that an earlier version saved" {
  added = Entry { id: "", trick: four }.saved_as(adds_fifth)
  for entry in [added, added.edited(ledge_skip, added.input_ids)] {
    expect not entry.has_inputs(none)
    for id in 4..most_steps {
      expect not entry.has_inputs(Entry { ..entry, input_ids: [0, 1, 2, 3, id] }.lineup())
    }
  }
}

// The last test edits and saves a trick at random. There are few choices, so that it's often
// changed back.
type Letter = b | c

type Change =
  | remove_last
  | add(Letter)
  | swap_last_two
  | rekey_last(Letter)
  | rename_last
  | retime_last
  | flip_last
  | change_rate
  | record_again

data Visit { change: Change, second_change: Change?, is_played: Bool }
data Made { plan: Plan, lineup: Lineup }

fn apply(edit draft: Draft, change: Change) {
  last = draft.lines.size - 1
  match change {
    :remove_last => if last > 1 { draft.remove_line(draft.lines[last].id) }
    :add(letter) => {
      draft.add_line()
      draft.lines[last + 1].button = press(letter.name.upper_ascii()).key
      draft.lines[last + 1].reference = draft.lines[0].id
    }
    :swap_last_two => if last > 1 { draft.lines.swap(last - 1, last) }
    :rekey_last(letter) => draft.lines[last].button = press(letter.name.upper_ascii()).key
    :rename_last => draft.lines[last].label += "!"
    :retime_last => draft.lines[last].latest = if draft.lines[last].latest == 14 { 15 } else { 14 }
    :flip_last => draft.lines[last].edge = if draft.lines[last].edge == :press {
      :release
    } else {
      :press
    }
    :change_rate => draft.rate = if draft.rate == 60 { 30 } else { 60 }
    :record_again => for edit line in draft.lines { line.input_id = none }
  }
}

fn which_count(entry: Entry, made: [Made]) -> List<Bool> {
  made.map(it => entry.has_inputs(it.lineup) and is_real(it.plan, entry.trick))
}

fn without_names(trick: Trick) -> Trick {
  var plain = copy trick
  for edit step in plain.steps { step.label = "" }
  plain
}

fn without_names_or_keys(draft: Draft) -> Draft {
  Draft { ..draft, lines: draft.lines.map(line => Line { ..line, label: "", button: none }) }
}

test "after any saves, a trick has its own attempts and never another's" (visits: List<Visit>) {
  first = a_then([press("B", after(0, 10, 14)), press("C", after(0, 10, 14))])
  var saves: List<Entry> = [Entry { id: "", trick: first }]
  var made: List<Made> = [Made { plan: real(first), lineup: saves[0].lineup() }]
  for visit in visits {
    before = copy saves[saves.size - 1]
    var draft = from_entry(before)
    apply(edit draft, visit.change)
    if visit.second_change is some(change) { apply(edit draft, change) }
    has_attempts = which_count(before, made).has(true)
    revision = draft.revision(has_attempts) else continue
    (trick, now) = (revision.trick, before.saved_as(revision))

    alike = saves.last_where(save => without_names(save.trick) == without_names(trick))
    is_relabelled = without_names_or_keys(draft) == without_names_or_keys(from_entry(before))
    if is_relabelled and (has_attempts or alike is none) {
      expect which_count(now, made) == which_count(before, made)
    } else if alike is some(save) {
      expect which_count(now, made) == which_count(save, made)
    } else if draft.lines.any(line => line.input_id is none) {
      expect not which_count(now, made).has(true)
    }

    if visit.is_played { made.push(Made { plan: real(trick), lineup: now.lineup() }) }
    saves.push(now)
  }
}
