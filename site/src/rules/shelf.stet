// The tricks that someone has, and which of them is open.
import json { Json }
import ./entry { Entry, Revision }
import ./frames { Speed }
import ./samples
import ./trick { Trick }

pub data Shelf { entries: List<Entry>, open_id: Text } where entries.size > 0
Shelf is Json

pub const starter = Shelf {
  entries: [
    Entry { id: "ledge-skip", trick: samples.ledge_skip },
    Entry { id: "slide-cancel", trick: samples.slide_cancel },
    Entry { id: "triple-hop", trick: samples.triple_hop },
  ],
  open_id: "ledge-skip",
}

pub fn Shelf.open_entry(self) -> read Entry {
  claim @entries.has(result)
  claim if any entry in @entries { entry.id == @open_id } { result.id == @open_id }

  @entries[@entries.find_where(entry => entry.id == @open_id) else 0]
}

// Does nothing if the trick has gone, as it may have in another tab.
pub fn Shelf.change(edit self, id: Str, make_change: fn(edit Entry)) {
  at = @entries.find_where(entry => entry.id == id) else return
  make_change(edit @entries[at])
}

// Adds a trick under an id that no other has, and opens it.
pub fn Shelf.add(edit self, id: Str, trick: Trick) {
  spec added = Entry { id, trick, speed: :full }
  claim @entries == old @entries + [added]
  claim if every entry in old @entries { entry.id != id } { @open_entry() == added }

  @entries.push(Entry { id, trick })
  @open_id = id
}

// Saves an edit, and opens its trick. If another tab has deleted that, it's added afresh.
pub fn Shelf.revise(edit self, id: Str, revision: Revision) {
  claim @open_entry() == match (old @entries).first_where(entry => entry.id == id) {
    some(before) => before.saved_as(revision)
    none => Entry { id, trick: revision.trick, speed: :full }
  }

  // The other tricks and their drills are left alone.
  claim @entries.size == old @entries.size + Int(every entry in old @entries { entry.id != id })
  claim every at, entry in old @entries {
    if entry.id == id { @entries[at].id == id } else { @entries[at] == entry }
  }

  at = @entries.find_where(entry => entry.id == id) else return @add(id, revision.trick)
  @entries[at] = @entries[at].saved_as(revision)
  @open_id = id
}

// Does nothing if the trick has gone.
pub fn Shelf.set_speed(edit self, id: Str, speed: Speed) {
  spec chosen = (old @entries).find_where(entry => entry.id == id)

  // No trick, drill or input changes, and no other trick's speed.
  claim @open_id == old @open_id and @entries.size == old @entries.size
  claim every at, entry in old @entries {
    @entries[at] == if at == chosen { Entry { ..entry, speed } } else { entry }
  }

  @change(id, entry => entry.speed = speed)
}

// The last trick can't be removed.
pub fn Shelf.remove(edit self, id: Str) {
  claim every entry in old @entries { entry.id == id or @entries.has(entry) }
  claim every entry in @entries { (old @entries).has(entry) }
  claim if any entry in old @entries { entry.id != id } {
    every entry in @entries { entry.id != id }
  }

  rest = @entries.filter(entry => entry.id != id)
  if not rest.is_empty() { @entries = rest }
}
