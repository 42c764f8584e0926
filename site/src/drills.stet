// A drill's life, from its start to its pass or its end. The library has the stage that it's at,
// and the history has when it was begun and passed, so those change together here.
import ./history
import ./library
import ./rules/attempt { Attempt }
import ./rules/drill { Drill }
import ./rules/entry { Drilling }
import ./rules/stage { Stage }

// This replaces any drill that the open trick has.
pub fn begin(step: Size) {
  drill = Drill(step, history.own[step].attempts)
  drilling = Drilling { drill, began: history.next_moment() }
  library.start_drill(drilling)
  history.note_start(drilling)
}

// Takes account of an attempt that has just been kept. Returns the stage that it has moved the
// drill to, if it has.
pub fn count(attempt: Attempt) -> Stage? {
  before = library.drill?.stage
  library.count_in_drill(attempt)
  drilling = try library.entry.drilling
  if drilling.drill.stage == before { return none }
  if drilling.drill.stage == :passed { history.note_pass(drilling) }
  drilling.drill.stage
}

// The history needs no note of this, since a drill that has no pass there has no result.
pub fn end() { library.end_drill() }
