// One trick on the shelf, with its speed and its drill. Which attempts count for it is in
// entry/lineup.stet, and what comes of saving an edit is in entry/saves.stet.
import json { Json }
import ./attempt { Attempt }
import ./drill { Drill }
import ./frames { Speed }
import ./plan { Plan, is_real, real, share_timings }
import ./shape { Shape, shape_of }
import ./stage { can_be_played, plan_for }
import ./trick { Edge, Trick, most_steps }

part entry/lineup, entry/saves

// `began` tells this drill's attempts from earlier ones. `erased` counts those that have been
// erased since, so that its result still says how many it took.
pub data Drilling { drill: Drill, began: Moment, erased: Size = 0 }
Drilling is Json

pub data Entry {
  key id: Text,
  trick: Trick,
  drilling: Drilling? = none,
  // An id for each step. Until the trick has been through the editor, they go by their positions.
  input_ids: List<Int> = [],
  // The first input that each position had, for attempts that were saved without a lineup.
  first_lineup: Lineup = [],
  // It's kept beside the trick and not in it, so that a shared link doesn't carry it.
  speed: Speed = :full,
  // The latest save of each shape that an edit has replaced.
  earlier: List<Save> = [],
  // No input has had a greater id. Before this was kept, none was above the default.
  last_input_id: Int = most_steps - 1,
}
  where (drilling?.drill.step else 0) < trick.steps.size
    and (input_ids.is_empty() or input_ids.size == trick.steps.size)
    and (earlier.is_empty() or not first_lineup.is_empty())

Entry is Json

// What the next attempt asks for.
pub fn Entry.plan(self) -> Plan {
  spec unslowed = Plan { ..result, speed: :full }
  claim result.speed == @speed
  claim match @drilling {
    none => is_real(unslowed, @trick)
    some(drilling) => unslowed == plan_for(@trick, drilling.drill.step, drilling.drill.stage)
  }

  claim result.rate == @trick.rate and can_be_played(result, @trick)

  // Only a press can start an attempt, so every plan begins with one.
  claim result.opener() is some(first) and @trick.steps[first].edge == :press

  // An attempt with a widened window never counts toward the rates.
  claim if @drilling?.drill.stage is some(:alone(slack)) and slack > 0 {
    not is_real(result, @trick)
  }

  // Nor does one that's slowed.
  claim if @speed != :full { not is_real(result, @trick) }

  // At full speed it always does, with no drill or with the whole trick joined back on.
  claim if @speed == :full and @drilling?.drill.stage is none | some(:whole | :passed) {
    is_real(result, @trick)
  }

  asked = @drilling.map(it => it.drill.plan(@trick)) else real(@trick)
  Plan { ..asked, speed: @speed }
}

pub fn Entry.count(edit self, attempt: Attempt) {
  claim @id == old @id and @trick == old @trick and @speed == old @speed
  claim match old @drilling {
    none => @drilling is none
    some(before) => @drilling is some(after)
      and after.began == before.began
      and after.erased == before.erased
      and after.drill == counted(before.drill, attempt, @trick)
  }

  var drilling = @drilling else return
  drilling.drill.count(attempt, @trick)
  @drilling = drilling
}

// A claim can't call a method that edits, so it calls this.
fn counted(drill: Drill, attempt: Attempt, trick: Trick) -> Drill {
  var after = copy drill
  after.count(attempt, trick)
  after
}
