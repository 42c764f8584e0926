// The tricks that someone has, and which of them is open.
import json { Json }
import ./attempt { Attempt }
import ./drill { Drill }
import ./plan { Plan, is_real, real }
import ./samples
import ./stage { can_be_played, plan_for }
import ./trick { Trick }

// `began` tells this drill's attempts from earlier ones.
pub data Drilling { drill: Drill, began: Moment }
Drilling is Json

pub data Entry { key id: Text, trick: Trick, drilling: Drilling? = none }
  where (drilling?.drill.step else 0) < trick.steps.size

Entry is Json

pub data Shelf { entries: List<Entry>, open_id: Text } where entries.size > 0
Shelf is Json

pub const starter = Shelf {
  entries: [
    Entry { id: "ledge-skip", trick: samples.ledge_skip },
    Entry { id: "slide-cancel", trick: samples.slide_cancel },
    Entry { id: "triple-hop", trick: samples.triple_hop },
  ],
  open_id: "ledge-skip",
}

pub fn Shelf.open_entry(self) -> read Entry {
  claim @entries.has(result)
  claim if any entry in @entries { entry.id == @open_id } { result.id == @open_id }

  @entries[@entries.find_where(entry => entry.id == @open_id) else 0]
}

// Does nothing if the trick has gone, as it may have in another tab.
pub fn Shelf.change(edit self, id: Str, make_change: fn(edit Entry)) {
  at = @entries.find_where(entry => entry.id == id) else return
  make_change(edit @entries[at])
}

// What the next attempt asks for.
pub fn Entry.plan(self) -> Plan {
  claim match @drilling {
    none => is_real(result, @trick)
    some(drilling) => result == plan_for(@trick, drilling.drill.step, drilling.drill.stage)
  }

  claim result.rate == @trick.rate and can_be_played(result, @trick)

  // Only a press can start an attempt, so every plan begins with one.
  claim result.opener() is some(first) and @trick.steps[first].edge == :press

  // An attempt with a widened window never counts toward the rates.
  claim if @drilling?.drill.stage is some(:alone(slack)) and slack > 0 {
    not is_real(result, @trick)
  }

  // With the whole trick joined back on, or the drill over, it always does.
  claim if @drilling?.drill.stage is some(:whole | :passed) { is_real(result, @trick) }

  @drilling.map(it => it.drill.plan(@trick)) else real(@trick)
}

pub fn Entry.count(edit self, attempt: Attempt) {
  claim @id == old @id and @trick == old @trick
  claim match old @drilling {
    none => @drilling is none
    some(before) => @drilling is some(after)
      and after.began == before.began
      and after.drill == counted(before.drill, attempt, @trick)
  }

  var drilling = @drilling else return
  drilling.drill.count(attempt, @trick)
  @drilling = drilling
}

// A claim can't call a method that edits, so it calls this.
fn counted(drill: Drill, attempt: Attempt, trick: Trick) -> Drill {
  var after = copy drill
  after.count(attempt, trick)
  after
}

spec fn have_same_timings(a: Trick, b: Trick) -> Bool {
  a.rate == b.rate
    and a.steps.size == b.steps.size
    and every at in 0..a.steps.size { a.steps[at].link == b.steps[at].link }
}

// Adds or replaces a trick, and opens it. Its drill is kept only if its timings are the same.
pub fn Shelf.put(edit self, id: Str, trick: Trick) {
  claim @open_entry().id == id and @open_entry().trick == trick
  claim @open_entry().drilling == match (old @entries).first_where(entry => entry.id == id) {
    some(before) if have_same_timings(before.trick, trick) => before.drilling
    else => none
  }

  // The other tricks and their drills are left alone.
  claim @entries.size == old @entries.size + Int(every entry in old @entries { entry.id != id })
  claim every at, entry in old @entries {
    if entry.id == id { @entries[at].id == id } else { @entries[at] == entry }
  }

  @open_id = id
  at = @entries.find_where(entry => entry.id == id) else return @entries.push(Entry { id, trick })
  before = @entries[at]
  drilling = if is_real(real(before.trick), trick) { before.drilling } else { none }
  @entries[at] = Entry { id, trick, drilling }
}

// The last trick can't be removed.
pub fn Shelf.remove(edit self, id: Str) {
  claim every entry in old @entries { entry.id == id or @entries.has(entry) }
  claim every entry in @entries { (old @entries).has(entry) }
  claim if any entry in old @entries { entry.id != id } {
    every entry in @entries { entry.id != id }
  }

  rest = @entries.filter(entry => entry.id != id)
  if not rest.is_empty() { @entries = rest }
}

// An edit sets every old attempt aside if it changes the timings, and none if it doesn't.
pub proof fn only_new_timings_set_attempts_aside(before: Trick, after: Trick, played: Plan) {
  require is_real(played, before)

  claim is_real(played, after) == have_same_timings(before, after)
}
