// One attempt while it's under way, and which step each stroke is for. How long it waits is in
// run/waits.stet, and what it gives up to the next attempt's chord is in run/chords.stet.
import ./attempt { Attempt, blank }
import ./false_start { is_false_start }
import ./frames { FrameWindow, Micros, Pace, to_micros, whole_frames }
import ./keys { Stroke }
import ./plan { Plan }
import ./timeline { Cue, is_true_to }
import ./trick { Trick }

part run/chords, run/waits

pub type Run {
  pub readonly trick: Trick,
  pub readonly began: Micros,
  pub readonly attempt: Attempt,
}
  claim @attempt.times.size == @trick.steps.size

pub fn Run.new(trick: Trick, plan: Plan, began: Micros) -> Run {
  require plan.roles.size == trick.steps.size

  Run { trick, began, attempt: blank(plan) }
}

fn Run.awaits(self, step: Size) -> Bool {
  @attempt.plan.includes(step) and @attempt.times[step] is none
}

// A key's steps are taken in order, so a stroke can only be for the first one that's still to come.
spec fn is_wanted(stroke: Stroke, at: Size, trick: Trick, attempt: Attempt) -> Bool {
  is_to_come(attempt, at)
    and trick.steps[at].key.code == stroke.code
    and trick.steps[at].edge == stroke.edge
    and every earlier in 0..at {
      not (is_to_come(attempt, earlier) and trick.steps[earlier].key.code == stroke.code)
    }
}

pub spec fn Run.wants(self, stroke: Stroke) -> Bool {
  any at in 0..@trick.steps.size { is_wanted(stroke, at, @trick, @attempt) }
}

pub spec fn is_to_come(attempt: Attempt, at: Size) -> Bool {
  attempt.plan.roles[at] != :left_out and attempt.times[at] is none
}

// The step that was waiting for this stroke has its time, and nothing else has changed.
pub spec fn has_filled(stroke: Stroke, before: Run, after: Attempt) -> Bool {
  after.plan == before.attempt.plan and every at in 0..before.trick.steps.size {
    if is_wanted(stroke, at, before.trick, before.attempt) {
      after.times[at] == stroke.at - before.began
    } else {
      after.times[at] == before.attempt.times[at]
    }
  }
}

fn Run.step_for(self, stroke: Stroke) -> Size? {
  claim result is not some(found) or found < @trick.steps.size
  claim every at in 0..@trick.steps.size {
    (result == at) == is_wanted(stroke, at, @trick, @attempt)
  }

  for at, step in @trick.steps {
    if step.key.code == stroke.code and @awaits(at) {
      return if step.edge == stroke.edge { at } else { none }
    }
  }

  none
}

// Returns false if no step was waiting for this stroke.
pub fn Run.fill(edit self, stroke: Stroke) -> Bool {
  claim @trick == old @trick and @began == old @began and has_filled(stroke, old self, @attempt)
  claim result == any at in 0..@trick.steps.size { is_wanted(stroke, at, @trick, old @attempt) }

  // A stroke only fills a step that asks for its key and edge, and never moves one that's filled.
  claim every at in 0..@trick.steps.size {
    @attempt.times[at] == old @attempt.times[at]
      or (old @attempt.times[at] is none
        and @attempt.times[at] == stroke.at - @began
        and @trick.steps[at].key.code == stroke.code
        and @trick.steps[at].edge == stroke.edge)
  }

  // One press can't do for two steps.
  claim every a in 0..@trick.steps.size {
    every b in 0..a {
      @attempt.times[a] == old @attempt.times[a] or @attempt.times[b] == old @attempt.times[b]
    }
  }

  // It makes no difference to which other keys' presses may be given up.
  claim every other: Stroke {
    other.code == stroke.code or @may_give_up(other) == old @may_give_up(other)
  }

  step = @step_for(stroke) else return false
  @attempt.times[step] = stroke.at - @began
  true
}

pub fn Run.is_complete(self) -> Bool {
  claim result == not any at in 0..@attempt.times.size { is_to_come(@attempt, at) }

  every step in 0..@trick.steps.size { not @awaits(step) }
}

pub spec fn opens(stroke: Stroke, trick: Trick, plan: Plan) -> Bool {
  stroke.edge == :press
    and plan.opener() is some(first)
    and trick.steps[first].key.code == stroke.code
}

pub fn is_opener(stroke: Stroke, trick: Trick, plan: Plan) -> Bool {
  stroke.edge == :press and trick.steps[plan.opener() else return false].key.code == stroke.code
}
