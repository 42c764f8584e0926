// Passing a link's drill gives it a fresh start, so that it isn't judged by a habit that has gone.
import ./record { Record }

// The diagnosis goes by this many of the latest real attempts, since habits change with practice.
pub const recent_count = 30

// Where a drill falls among its trick's real attempts. `began` and `passed` say how many of those
// had been made by then, so the hits that passed it come before `passed`.
pub data Span { step: Size, began: Size, passed: Size? } where began <= (passed else began)

// When to say that something happened. It's after all that's known, even if the clock was put back.
pub fn moment_after(known: [Moment], now: Moment) -> Moment {
  // Nothing is later than the last moment that there is.
  claim every moment in known { moment < result or moment == moment + 1ms }
  claim if every moment in known { moment + 1ms <= now } { result == now }

  latest = known.max() else return now
  max(latest + 1ms, now)
}

// How many attempts had been made by this moment, given when each one was.
pub fn made_by(moment: Moment, made_at: [Moment]) -> Size {
  claim result <= made_at.size
  claim if made_at.is_sorted() {
    every at, made in made_at { (at < result) == (made <= moment) }
  }

  made_at.partition_point(made => made <= moment)
}

// Where a link's own attempts begin, among this many.
pub fn own_from(step: Size, drills: [Span], made: Size) -> Size {
  claim result <= made
  claim every at in 0..made {
    (at >= result)
      == (at >= made - 30
        and every drill in drills { drill.step != step or at >= (drill.passed else 0) })
  }

  var from = max(made - recent_count, 0)
  for drill in drills {
    if drill.step == step and drill.passed is some(passed) { from = max(from, passed) }
  }

  min(from, made)
}

// The attempts that a link's figures went by, once this many had been made. They're those of the
// last 30 that came after its latest pass.
pub fn own_attempts(step: Size, drills: [Span], record: Record, made: Size) -> Record {
  require made <= record.attempts.size
  claim result.trick == record.trick
  claim result.attempts == record.attempts[own_from(step, drills, made)..made]

  // A link whose drill was never passed keeps all 30.
  claim if every drill in drills { drill.step != step or drill.passed is none } {
    result.attempts == record.attempts[max(made - 30, 0)..made]
  }

  record.between(own_from(step, drills, made), made)
}
