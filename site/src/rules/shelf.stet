// The tricks that someone has, and which of them is open.
import json { Json }
import ./attempt { Attempt }
import ./drill { Drill }
import ./plan { Plan, is_real, real }
import ./samples
import ./trick { Trick }

// `began` tells this drill's attempts from earlier ones.
pub data Drilling { drill: Drill, began: Moment }
Drilling is Json

pub data Entry { key id: Text, trick: Trick, drilling: Drilling? = none }
  where (drilling?.drill.step else 0) < trick.steps.size

Entry is Json

pub data Shelf { entries: List<Entry>, open_id: Text } where entries.size > 0
Shelf is Json

pub const starter = Shelf {
  entries: [
    Entry { id: "ledge-skip", trick: samples.ledge_skip },
    Entry { id: "slide-cancel", trick: samples.slide_cancel },
    Entry { id: "triple-hop", trick: samples.triple_hop },
  ],
  open_id: "ledge-skip",
}

pub fn Shelf.open_entry(self) -> read Entry {
  @entries[@entries.find_where(entry => entry.id == @open_id) else 0]
}

// Does nothing if the trick has gone, as it may have in another tab.
pub fn Shelf.change(edit self, id: Str, make_change: fn(edit Entry)) {
  at = @entries.find_where(entry => entry.id == id) else return
  make_change(edit @entries[at])
}

// What the next attempt asks for.
pub fn Entry.plan(self) -> Plan { @drilling.map(it => it.drill.plan(@trick)) else real(@trick) }

pub fn Entry.count(edit self, attempt: Attempt) {
  var drilling = @drilling else return
  drilling.drill.count(attempt, @trick)
  @drilling = drilling
}

// Adds or replaces a trick, and opens it. Its drill is kept only if its timings are the same.
pub fn Shelf.put(edit self, id: Str, trick: Trick) {
  @open_id = id
  at = @entries.find_where(entry => entry.id == id) else return @entries.push(Entry { id, trick })
  before = @entries[at]
  drilling = if is_real(real(before.trick), trick) { before.drilling } else { none }
  @entries[at] = Entry { id, trick, drilling }
}

// The last trick can't be removed.
pub fn Shelf.remove(edit self, id: Str) {
  rest = @entries.filter(entry => entry.id != id)
  if not rest.is_empty() { @entries = rest }
}
