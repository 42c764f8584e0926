// How long an attempt waits for the inputs that are still to come.
part of run

// How long an input is waited for after its window has closed, so that a late one can be plotted.
const grace: Micros = 500_000

// The wait is longer while an attempt would still be a false start, so that a bad miss is counted.
const long_grace: Micros = 3_000_000

// An untimed input is given longer, since it has no window to miss.
const untimed_grace: Micros = 3_000_000

// Whether it's at most `wait` past a step's window, or three seconds into the attempt if the step
// is untimed. A window that's counted from an input which hasn't come has no end yet.
spec fn Run.has_time_for(self, at: Size, now: Int, wait: Micros) -> Bool {
  match @attempt.plan.roles[at] {
    :left_out => false
    :untimed => now - @began <= 3_000_000
    :timed(link) => @attempt.times[link.reference] is some(from)
      and is_by_end_of(link.window, now - @began - from - wait, @attempt.plan.pace())
  }
}

// A window ends half a frame after its last frame. The unit here is a frame over 10 billion.
spec fn is_by_end_of(window: FrameWindow, elapsed: Int, pace: Pace) -> Bool {
  elapsed * pace.units <= window.latest * 10_000_000_000 + 5_000_000_000
}

pub spec fn Run.is_worth_waiting(self, now: Micros, wait: Micros) -> Bool {
  any at in 0..@trick.steps.size { is_to_come(@attempt, at) and @has_time_for(at, now, wait) }
}

pub spec fn Run.is_ready_for(self, stroke: Stroke, wait: Micros) -> Bool {
  any at in 0..@trick.steps.size {
    is_wanted(stroke, at, @trick, @attempt) and @has_time_for(at, stroke.at, wait)
  }
}

pub fn Run.wait(self) -> Micros {
  claim result == if is_false_start(@attempt, @trick) { 3_000_000 } else { 500_000 }

  if is_false_start(@attempt, @trick) { long_grace } else { grace }
}

// The time at which to give up on the steps that are still to come.
pub fn Run.deadline(self) -> Micros { @deadline_with(@wait()) }

fn Run.deadline_with(self, wait: Micros) -> Micros {
  claim every now: Micros {
    if @is_worth_waiting(now, wait) { now <= result }
  }

  // Only an untimed step is waited for any longer than that.
  claim result == @began or @is_worth_waiting(result, wait) or any at in 0..@trick.steps.size {
    is_to_come(@attempt, at) and @attempt.plan.roles[at] == :untimed
  }

  waiting = timeline.cues(@trick, @attempt).filter(cue => cue.came is none)
  prove every cue in waiting { is_true_to(cue, @attempt) and is_to_come(@attempt, cue.step) }

  @began + (waiting.filter_map(cue => @last_chance(cue, wait)).max() else 0)
}

// A step whose reference hasn't come has no time of its own yet.
fn Run.last_chance(self, cue: Cue, wait: Micros) -> Micros? {
  claim if is_true_to(cue, @attempt) and cue.target is not none and result is some(last) {
    @has_time_for(cue.step, @began + last, wait)
  }

  pace = @attempt.plan.pace()
  target = cue.target else return to_micros(cue.due, pace) + untimed_grace
  (try @attempt.times[target.reference]) + to_micros(target.window.closes(), pace) + wait
}

// Whether this is the first key being pressed afresh. That key never gets the longer wait, since it
// couldn't be told from a new try.
pub fn Run.is_restarted_by(self, stroke: Stroke) -> Bool {
  claim result
    == (opens(stroke, @trick, @attempt.plan)
      and (not @wants(stroke) or stroke.at > @deadline_with(500_000)))

  is_opener(stroke, @trick, @attempt.plan)
    and (@step_for(stroke) is none or stroke.at > @deadline_with(grace))
}
