// Tells a stray touch of the first key from a try at the trick.
import ./attempt { Attempt, blank }
import ./plan { Plan }
import ./stage { is_released_by, press_for }
import ./timeline
import ./trick { Trick }

// Only the first key was tapped, which is more likely a stray touch than a try at the trick. But if
// letting go of it is the very next thing to do, a tap is a try.
pub fn is_false_start(attempt: Attempt, trick: Trick) -> Bool {
  require attempt.times.size == trick.steps.size
  claim if attempt.plan.opener() is some(first) {
    result == not any at in 0..attempt.times.size {
      at != first
        and attempt.times[at] is not none
        and (not is_released_by(trick, first, at) or next_due(trick, attempt.plan) == at)
    }
  }

  first = attempt.plan.opener() else return true
  every at in 0..attempt.times.size {
    at == first
      or attempt.times[at] is none
      or (press_for(trick, at) == first and next_due(trick, attempt.plan) != at)
  }
}

// The step whose cue comes next after the first press. A tie goes to the one that's listed first.
fn next_due(trick: Trick, plan: Plan) -> Size? {
  spec rest = timeline.cues(trick, blank(plan)).filter(cue => cue.step != plan.opener())
  claim match result {
    none => rest.is_empty()
    some(next) => any cue in rest {
      cue.step == next and every other in rest {
        cue.due < other.due or (cue.due == other.due and next <= other.step)
      }
    }
  }

  later = timeline.cues(trick, blank(plan)).filter(cue => cue.step != plan.opener())
  later.min_by(cue => (cue.due, cue.step))?.step
}
