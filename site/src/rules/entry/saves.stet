// What an edit keeps, what it sets aside, and what it brings back from an earlier save.
part of entry

// A shape that a trick was saved with, and which inputs it had then.
pub data Save { shape: Shape, input_ids: List<Int> } where input_ids.size == shape.moves.size
Save is Json

// A trick as the editor hands it over, with what's needed to tell which attempts it keeps.
// - `input_ids` has the id that each step had when the editor was opened, or none if it has been
//   added or recorded since.
// - `has_attempts` says whether any count for the trick as it's saved now. New keys alone can match
//   an earlier save, and only bring that one's attempts back if there's nothing to lose.
pub data Revision { trick: Trick, input_ids: List<Int?>, has_attempts: Bool }
  where input_ids.size == trick.steps.size

spec fn have_same_timings(a: Trick, b: Trick) -> Bool {
  a.rate == b.rate
    and a.steps.size == b.steps.size
    and every at in 0..a.steps.size { a.steps[at].link == b.steps[at].link }
}

spec fn are_one_trick(a: Entry, b: Entry) -> Bool {
  have_same_timings(a.trick, b.trick)
    and every at in 0..a.trick.steps.size { a.identity(at) == b.identity(at) }
}

// What makes an edited trick a different one, which ends its drill and sets its attempts aside.
pub type Difference = inputs | timings

// It's none if the two are one trick. If both kinds of thing differ, it's the inputs.
pub fn Entry.difference_from(self, before: Entry) -> Difference? {
  claim (result is none) == are_one_trick(before, self)
  claim (result == :inputs) == (@lineup() != before.lineup())

  if not @has_inputs(before.lineup()) { return :inputs }
  if share_timings(before.trick, @trick) { none } else { :timings }
}

fn Entry.ids(self) -> List<Int> { List.filled_by(@trick.steps.size, at => @identity(at).id) }

// The inputs of the latest save that had this shape, which may be the present one.
fn Entry.ids_when(self, shape: Shape) -> List<Int>? {
  if shape == shape_of(@trick) { return @ids() }
  @earlier.first_where(save => save.shape == shape)?.input_ids
}

// Whether an edit changes nothing but names and keys, of a trick that has something to lose.
fn Entry.keeps_everything(self, revision: Revision) -> Bool {
  claim result
    == ((revision.has_attempts or @drilling is not none)
      and have_same_timings(@trick, revision.trick)
      and every at, step in @trick.steps {
        revision.input_ids[at] == @identity(at).id and revision.trick.steps[at].edge == step.edge
      })

  (revision.has_attempts or @drilling is not none)
    and share_timings(@trick, revision.trick)
    and every at, step in revision.trick.steps {
      revision.input_ids[at] == @identity(at).id and step.edge == @identity(at).edge
    }
}

// Says which input each step of an edited trick is.
pub fn Entry.ids_for(self, revision: Revision) -> List<Int> {
  claim result.size == revision.trick.steps.size

  // Unless the trick has been changed back, an input stays the same one wherever it's moved.
  claim if @ids_when(shape_of(revision.trick)) is none {
    every at, id in revision.input_ids { id is none or result[at] == id }
  }

  if @keeps_everything(revision) { return @ids() }
  kept = revision.input_ids
  @ids_when(shape_of(revision.trick))
    else List.filled_by(kept.size, at => kept[at] else (@last_input_id + 1 + at))
}

// The drill is kept only if the inputs, their order and their timings are the same.
fn Entry.edited(self, trick: Trick, input_ids: [Int]) -> Entry {
  require input_ids.is_empty() or input_ids.size == trick.steps.size
  claim never panics
  claim result.id == @id and result.trick == trick and result.input_ids == input_ids
  claim result.speed == @speed
  claim result.drilling == if are_one_trick(self, result) { @drilling } else { none }

  // No save is forgotten until there's a later one of the same shape.
  claim every shape: Shape {
    result.ids_when(shape)
      == if shape == shape_of(trick) { some(result.ids()) } else { @ids_when(shape) }
  }

  // No id is given out twice.
  claim result.last_input_id >= @last_input_id
    and every id in input_ids { id <= result.last_input_id }

  // What an attempt with no lineup goes by is settled at the first edit.
  claim not result.earlier.is_empty()
  claim result.first_lineup.size
    == if @earlier.is_empty() {
      max(@first_lineup.size, @trick.steps.size)
    } else {
      @first_lineup.size
    }

  claim every at, input in result.first_lineup {
    input == (@first_lineup.get(at) else @identity(at))
  }

  first_lineup = @whole_first_lineup()
  replaced = Save { shape: shape_of(@trick), input_ids: @ids() }
  earlier = [replaced] + @earlier.filter(save => save.shape != replaced.shape)
  last_input_id = max(@last_input_id, input_ids.max() else 0)
  after = Entry { ..self, trick, drilling: none, input_ids, first_lineup, earlier, last_input_id }
  if after.difference_from(self) is none { Entry { ..after, drilling: @drilling } } else { after }
}

// What comes of saving an edit.
pub fn Entry.saved_as(self, revision: Revision) -> Entry {
  spec trick = revision.trick
  spec keeps = @keeps_everything(revision)
  spec earlier_ids = @ids_when(shape_of(trick))

  // So all that's claimed of `edited` and `ids_for` holds of what's saved.
  claim result == @edited(trick, @ids_for(revision))

  // New names and keys alone lose no attempt and no drill, even if they match an earlier save's.
  claim if keeps { are_one_trick(self, result) and result.drilling == @drilling }

  // Otherwise a trick that's changed back has just the attempts of its latest save with that shape.
  claim every then: Entry {
    if not keeps and shape_of(then.trick) == shape_of(trick) and earlier_ids == then.ids() {
      every played: Plan {
        every made_with: Lineup {
          result.counts(played, made_with) == then.counts(played, made_with)
        }
      }
    }
  }

  // Failing that, an input that's added or recorded inherits nothing.
  claim if earlier_ids is none and revision.input_ids.has(none) {
    every made_with: Lineup {
      not result.has_inputs(made_with) or made_with.any(input => input.id > @last_input_id)
    }
  }

  after = @edited(revision.trick, @ids_for(revision))
  prove if not keeps and earlier_ids is some(ids) { after.ids() == ids }
  proof the_same_save_has_the_same_attempts(after)
  after
}

proof fn the_same_save_has_the_same_attempts(now: Entry) {
  claim every then: Entry {
    if shape_of(then.trick) == shape_of(now.trick) and then.ids() == now.ids() {
      every played: Plan {
        every made_with: Lineup {
          now.counts(played, made_with) == then.counts(played, made_with)
        }
      }
    }
  }
}

// An edit sets every old attempt aside if it makes a different trick, and none if it doesn't. They
// count again just if the next edit changes it back.
pub proof fn only_a_different_trick_sets_attempts_aside(
  before: Entry,
  first_edit: Entry,
  second_edit: Entry,
  played: Plan,
  made_with: Lineup?,
) {
  require before.counts(played, made_with)

  claim if before.edited(first_edit.trick, first_edit.input_ids) returns once {
    once.counts(played, made_with) == are_one_trick(before, once)
  }

  claim if before.edited(first_edit.trick, first_edit.input_ids) returns once {
    if once.edited(second_edit.trick, second_edit.input_ids) returns twice {
      twice.counts(played, made_with) == are_one_trick(before, twice)
    }
  }
}
