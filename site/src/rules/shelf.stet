// The tricks that someone has, and which of them is open.
import json { Json }
import ./attempt { Attempt }
import ./drill { Drill }
import ./frames { Speed }
import ./plan { Plan, is_real, real }
import ./samples
import ./shape { Shape, shape_of }
import ./stage { can_be_played, plan_for }
import ./trick { Edge, Trick, most_steps }

// `began` tells this drill's attempts from earlier ones. `erased` counts those that have been
// erased since, so that its result still says how many it took.
pub data Drilling { drill: Drill, began: Moment, erased: Size = 0 }
Drilling is Json

// Which input a step is. Its id stays with it when it's moved, or given a new name or key.
pub data Identity { id: Int, edge: Edge }
Identity is Json

// A trick's inputs, in their order.
pub type Lineup = List<Identity>

// A shape that a trick was saved with, and which inputs it had then.
pub data Save { shape: Shape, input_ids: List<Int> } where input_ids.size == shape.moves.size
Save is Json

pub data Entry {
  key id: Text,
  trick: Trick,
  drilling: Drilling? = none,
  // An id for each step. Until the trick has been through the editor, they go by their positions.
  input_ids: List<Int> = [],
  // The first input that each position had. It's settled when the first earlier save is recorded.
  first_lineup: Lineup = [],
  // It's kept beside the trick and not in it, so that a shared link doesn't carry it.
  speed: Speed = :full,
  // The latest save of each shape that an edit has replaced.
  earlier: List<Save> = [],
  // No input has had a greater id. Before this was kept, none was above the default.
  last_input_id: Int = most_steps - 1,
}
  where (drilling?.drill.step else 0) < trick.steps.size
    and (input_ids.is_empty() or input_ids.size == trick.steps.size)
    and (earlier.is_empty() or not first_lineup.is_empty())

Entry is Json

pub data Shelf { entries: List<Entry>, open_id: Text } where entries.size > 0
Shelf is Json

pub const starter = Shelf {
  entries: [
    Entry { id: "ledge-skip", trick: samples.ledge_skip },
    Entry { id: "slide-cancel", trick: samples.slide_cancel },
    Entry { id: "triple-hop", trick: samples.triple_hop },
  ],
  open_id: "ledge-skip",
}

pub fn Shelf.open_entry(self) -> read Entry {
  claim @entries.has(result)
  claim if any entry in @entries { entry.id == @open_id } { result.id == @open_id }

  @entries[@entries.find_where(entry => entry.id == @open_id) else 0]
}

// Does nothing if the trick has gone, as it may have in another tab.
pub fn Shelf.change(edit self, id: Str, make_change: fn(edit Entry)) {
  at = @entries.find_where(entry => entry.id == id) else return
  make_change(edit @entries[at])
}

// What the next attempt asks for.
pub fn Entry.plan(self) -> Plan {
  spec unslowed = Plan { ..result, speed: :full }
  claim result.speed == @speed
  claim match @drilling {
    none => is_real(unslowed, @trick)
    some(drilling) => unslowed == plan_for(@trick, drilling.drill.step, drilling.drill.stage)
  }

  claim result.rate == @trick.rate and can_be_played(result, @trick)

  // Only a press can start an attempt, so every plan begins with one.
  claim result.opener() is some(first) and @trick.steps[first].edge == :press

  // An attempt with a widened window never counts toward the rates.
  claim if @drilling?.drill.stage is some(:alone(slack)) and slack > 0 {
    not is_real(result, @trick)
  }

  // Nor does one that's slowed.
  claim if @speed != :full { not is_real(result, @trick) }

  // At full speed it always does, with no drill or with the whole trick joined back on.
  claim if @speed == :full and @drilling?.drill.stage is none | some(:whole | :passed) {
    is_real(result, @trick)
  }

  asked = @drilling.map(it => it.drill.plan(@trick)) else real(@trick)
  Plan { ..asked, speed: @speed }
}

pub fn Entry.count(edit self, attempt: Attempt) {
  claim @id == old @id and @trick == old @trick and @speed == old @speed
  claim match old @drilling {
    none => @drilling is none
    some(before) => @drilling is some(after)
      and after.began == before.began
      and after.erased == before.erased
      and after.drill == counted(before.drill, attempt, @trick)
  }

  var drilling = @drilling else return
  drilling.drill.count(attempt, @trick)
  @drilling = drilling
}

// A claim can't call a method that edits, so it calls this.
fn counted(drill: Drill, attempt: Attempt, trick: Trick) -> Drill {
  var after = copy drill
  after.count(attempt, trick)
  after
}

pub fn Entry.input(self, at: Size) -> Identity {
  claim result.edge == @trick.steps[at].edge and result.id == (@input_ids.get(at) else at)

  Identity {
    id: if @input_ids.is_empty() { at } else { @input_ids[at] },
    edge: @trick.steps[at].edge,
  }
}

pub fn Entry.lineup(self) -> Lineup { List.filled_by(@trick.steps.size, at => @input(at)) }

// Whether an attempt was made with the inputs that the trick has now. One that was saved without
// its lineup is taken as made with the first.
pub fn Entry.has_inputs(self, made_with: Lineup?) -> Bool {
  claim if made_with is some(lineup) { result == (lineup == @lineup()) }
  claim if made_with is none and @first_lineup.is_empty() { result }

  if made_with is some(lineup) {
    return lineup.size == @trick.steps.size and @agrees_with(lineup)
  }

  // Any input beyond the first lineup has been added since such attempts were made.
  has_grown = not @earlier.is_empty() and @trick.steps.size > @first_lineup.size
  @agrees_with(@first_lineup) and not has_grown
}

fn Entry.agrees_with(self, lineup: Lineup) -> Bool {
  every at in 0..min(lineup.size, @trick.steps.size) { lineup[at] == @input(at) }
}

spec fn have_same_timings(a: Trick, b: Trick) -> Bool {
  a.rate == b.rate
    and a.steps.size == b.steps.size
    and every at in 0..a.steps.size { a.steps[at].link == b.steps[at].link }
}

spec fn are_one_trick(a: Entry, b: Entry) -> Bool {
  have_same_timings(a.trick, b.trick)
    and every at in 0..a.trick.steps.size { a.input(at) == b.input(at) }
}

fn Entry.ids(self) -> List<Int> { List.filled_by(@trick.steps.size, at => @input(at).id) }

// The inputs of the latest save that had this shape, which may be the present one.
fn Entry.ids_when(self, shape: Shape) -> List<Int>? {
  if shape == shape_of(@trick) { return @ids() }
  @earlier.first_where(save => save.shape == shape)?.input_ids
}

// Whether an edit changes nothing but names and keys, of a trick that has something to lose.
fn Entry.keeps_everything(self, trick: Trick, kept: [Int?], has_attempts: Bool) -> Bool {
  require kept.size == trick.steps.size
  claim result
    == ((has_attempts or @drilling is not none)
      and have_same_timings(@trick, trick)
      and every at, step in @trick.steps {
        kept[at] == @input(at).id and trick.steps[at].edge == step.edge
      })

  (has_attempts or @drilling is not none)
    and is_real(real(@trick), trick)
    and every at, step in trick.steps { kept[at] == @input(at).id and step.edge == @input(at).edge }
}

// Says which input each step of an edited trick is. `kept` has the id that each had when the editor
// was opened, or none if it has been added or recorded. `has_attempts` says whether any count now.
pub fn Entry.ids_for(self, trick: Trick, kept: [Int?], has_attempts: Bool) -> List<Int> {
  require kept.size == trick.steps.size
  claim result.size == trick.steps.size

  // Unless the trick has been changed back, an input stays the same one wherever it's moved.
  claim if @ids_when(shape_of(trick)) is none {
    every at, id in kept { id is none or result[at] == id }
  }

  if @keeps_everything(trick, kept, has_attempts) { return @ids() }
  @ids_when(shape_of(trick))
    else List.filled_by(kept.size, at => kept[at] else (@last_input_id + 1 + at))
}

// The drill is kept only if the inputs, their order and their timings are the same.
pub fn Entry.edited(self, trick: Trick, input_ids: [Int]) -> Entry {
  require input_ids.is_empty() or input_ids.size == trick.steps.size
  claim never panics
  claim result.id == @id and result.trick == trick and result.input_ids == input_ids
  claim result.speed == @speed
  claim result.drilling == if are_one_trick(self, result) { @drilling } else { none }

  // No save is forgotten until there's a later one of the same shape.
  claim every shape: Shape {
    result.ids_when(shape)
      == if shape == shape_of(trick) { some(result.ids()) } else { @ids_when(shape) }
  }

  // No id is given out twice.
  claim result.last_input_id >= @last_input_id
    and every id in input_ids { id <= result.last_input_id }

  // What an attempt with no lineup goes by is settled at the first edit.
  claim not result.earlier.is_empty()
  claim result.first_lineup.size
    == if @earlier.is_empty() {
      max(@first_lineup.size, @trick.steps.size)
    } else {
      @first_lineup.size
    }

  claim every at, input in result.first_lineup { input == (@first_lineup.get(at) else @input(at)) }

  first_lineup = if @earlier.is_empty() {
    @first_lineup + @lineup()[min(@first_lineup.size, @trick.steps.size)..].list()
  } else {
    @first_lineup
  }

  replaced = Save { shape: shape_of(@trick), input_ids: @ids() }
  earlier = [replaced] + @earlier.filter(save => save.shape != replaced.shape)
  last_input_id = max(@last_input_id, input_ids.max() else 0)
  after = Entry { ..self, trick, drilling: none, input_ids, first_lineup, earlier, last_input_id }
  is_same = is_real(real(@trick), trick) and after.has_inputs(@lineup())
  if is_same { Entry { ..after, drilling: @drilling } } else { after }
}

// What comes of saving an edit. The arguments are as for `ids_for`.
pub fn Entry.saved_as(self, trick: Trick, kept: [Int?], has_attempts: Bool) -> Entry {
  require kept.size == trick.steps.size
  spec keeps = @keeps_everything(trick, kept, has_attempts)
  spec earlier_ids = @ids_when(shape_of(trick))

  // New names and keys alone lose no attempt and no drill, even if they match an earlier save's.
  claim if keeps { are_one_trick(self, result) and result.drilling == @drilling }

  // Otherwise a trick that's changed back has just the attempts of its latest save with that shape.
  claim every then: Entry {
    if not keeps and shape_of(then.trick) == shape_of(trick) and earlier_ids == then.ids() {
      every played: Plan {
        every made_with: Lineup {
          result.counts(played, made_with) == then.counts(played, made_with)
        }
      }
    }
  }

  // Failing that, an input that's added or recorded inherits nothing.
  claim if earlier_ids is none and kept.has(none) {
    every made_with: Lineup {
      not result.has_inputs(made_with) or made_with.any(input => input.id > @last_input_id)
    }
  }

  @edited(trick, @ids_for(trick, kept, has_attempts))
}

// Adds or replaces a trick, and opens it. The last two arguments only matter if it's replaced.
pub fn Shelf.put(edit self, id: Str, trick: Trick, kept: [Int?], has_attempts: Bool) {
  claim @open_entry() == match (old @entries).first_where(entry => entry.id == id) {
    some(before) => before.saved_as(trick, kept, has_attempts)
    none => Entry { id, trick, speed: :full }
  }

  // The other tricks and their drills are left alone.
  claim @entries.size == old @entries.size + Int(every entry in old @entries { entry.id != id })
  claim every at, entry in old @entries {
    if entry.id == id { @entries[at].id == id } else { @entries[at] == entry }
  }

  @open_id = id
  at = @entries.find_where(entry => entry.id == id) else return @entries.push(Entry { id, trick })
  @entries[at] = @entries[at].saved_as(trick, kept, has_attempts)
}

// Does nothing if the trick has gone.
pub fn Shelf.set_speed(edit self, id: Str, speed: Speed) {
  spec chosen = (old @entries).find_where(entry => entry.id == id)

  // No trick, drill or input changes, and no other trick's speed.
  claim @open_id == old @open_id and @entries.size == old @entries.size
  claim every at, entry in old @entries {
    @entries[at] == if at == chosen { Entry { ..entry, speed } } else { entry }
  }

  @change(id, entry => entry.speed = speed)
}

// The last trick can't be removed.
pub fn Shelf.remove(edit self, id: Str) {
  claim every entry in old @entries { entry.id == id or @entries.has(entry) }
  claim every entry in @entries { (old @entries).has(entry) }
  claim if any entry in old @entries { entry.id != id } {
    every entry in @entries { entry.id != id }
  }

  rest = @entries.filter(entry => entry.id != id)
  if not rest.is_empty() { @entries = rest }
}

// Whether an attempt belongs in a trick's rates and diagnosis.
pub spec fn Entry.counts(self, played: Plan, made_with: Lineup?) -> Bool {
  @has_inputs(made_with) and is_real(played, @trick)
}

// An edit sets every old attempt aside if it makes a different trick, and none if it doesn't. They
// count again just if the next edit changes it back.
pub proof fn only_a_different_trick_sets_attempts_aside(
  before: Entry,
  first_edit: Entry,
  second_edit: Entry,
  played: Plan,
  made_with: Lineup?,
) {
  require before.counts(played, made_with)

  claim if before.edited(first_edit.trick, first_edit.input_ids) returns once {
    once.counts(played, made_with) == are_one_trick(before, once)
  }

  claim if before.edited(first_edit.trick, first_edit.input_ids) returns once {
    if once.edited(second_edit.trick, second_edit.input_ids) returns twice {
      twice.counts(played, made_with) == are_one_trick(before, twice)
    }
  }
}
