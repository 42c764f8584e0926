// The tricks that someone has, and which of them is open.
import json { Json }
import ./drill { Drill }
import ./samples
import ./trick { Trick }

// `began` tells this drill's attempts from earlier ones.
pub data Drilling { drill: Drill, began: Moment }
Drilling is Json

pub data Entry { key id: Text, trick: Trick, drilling: Drilling? = none }
  where (drilling?.drill.step else 0) < trick.steps.size

Entry is Json

pub data Shelf { entries: List<Entry>, open_id: Text } where entries.size > 0
Shelf is Json

pub const starter = Shelf {
  entries: [
    Entry { id: "ledge-skip", trick: samples.ledge_skip },
    Entry { id: "slide-cancel", trick: samples.slide_cancel },
    Entry { id: "triple-hop", trick: samples.triple_hop },
  ],
  open_id: "ledge-skip",
}

pub fn Shelf.open_entry(self) -> read Entry {
  @entries[@entries.find_where(entry => entry.id == @open_id) else 0]
}
