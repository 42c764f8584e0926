// Sorts a stream of inputs into attempts. An attempt begins when its plan's first key is pressed.
import ./attempt { Attempt }
import ./frames { Micros, to_micros }
import ./keys { Input }
import ./plan { Plan }
import ./timeline { Cue }
import ./trick { Trick }

// How long an input is waited for after its window has closed, so that a late one can be plotted.
const grace: Micros = 500_000

// An untimed input is given longer, since it has no window to miss.
const untimed_grace: Micros = 3_000_000

// Two keys that are meant to go down together come in either order. So a press that comes this
// little before an attempt begins is taken as part of it.
const head_start: Micros = 120_000

// An attempt that's under way.
pub type Run { trick: Trick, pub readonly began: Micros, pub readonly attempt: Attempt }
  claim @attempt.times.size == @trick.steps.size

pub fn blank(plan: Plan) -> Attempt { Attempt { plan, times: List.filled(plan.roles.size, none) } }

fn Run.awaits(self, step: Size) -> Bool {
  @attempt.plan.includes(step) and @attempt.times[step] is none
}

// A key's steps are taken in order, so an input can only be for the first one that's still to come.
fn Run.step_for(self, input: Input) -> Size? {
  for at, step in @trick.steps {
    if step.key.code == input.code and @awaits(at) {
      return if step.edge == input.edge { at } else { none }
    }
  }

  none
}

// Returns false if no step was waiting for this input.
fn Run.land(edit self, input: Input) -> Bool {
  // An input only lands a step that asks for its key and edge, and never moves one that has landed.
  claim every at in 0..@trick.steps.size {
    @attempt.times[at] == old @attempt.times[at]
      or (old @attempt.times[at] is none
        and @attempt.times[at] == input.at - @began
        and @trick.steps[at].key.code == input.code
        and @trick.steps[at].edge == input.edge)
  }

  // One press can't do for two steps.
  claim every a in 0..@trick.steps.size {
    every b in 0..a {
      @attempt.times[a] == old @attempt.times[a] or @attempt.times[b] == old @attempt.times[b]
    }
  }

  step = @step_for(input) else return false
  @attempt.times[step] = input.at - @began
  true
}

// The time at which to give up on the steps that are still to come.
fn Run.deadline(self) -> Micros {
  waiting = timeline.cues(@trick, @attempt).filter(cue => cue.landed is none)
  @began + (waiting.filter_map(cue => @last_chance(cue)).max() else 0)
}

// A step whose reference hasn't landed has no time of its own yet.
fn Run.last_chance(self, cue: Cue) -> Micros? {
  rate = @attempt.plan.rate
  target = cue.target else return to_micros(cue.due, rate) + untimed_grace
  (try @attempt.times[target.reference]) + to_micros(target.window.closes(), rate) + grace
}

fn Run.is_complete(self) -> Bool {
  every step in 0..@trick.steps.size { not @awaits(step) }
}

fn is_opener(input: Input, trick: Trick, plan: Plan) -> Bool {
  input.edge == :press and trick.steps[plan.opener() else return false].key.code == input.code
}

// Only the first key was pressed, which is more likely a stray touch than a try at the trick.
pub fn is_false_start(attempt: Attempt) -> Bool {
  attempt.times.count(time => time is not none) < 2
}

// `spare` holds the keys that are down and that no step has used.
pub type Session { pub readonly run: Run?, spare: List<Input> }

pub fn Session.new() -> Session { Session { run: none, spare: [] } }

// Ends the attempt if its time has run out, and returns it.
pub fn Session.time_out(edit self, now: Micros) -> Attempt? {
  if now <= (try @run).deadline() { return none }
  @finish()
}

// Ends the attempt if this input is too late for it, or is the first key being pressed afresh.
// Call this before `hear`, since an attempt's end can change the plan for the next.
pub fn Session.end_before(edit self, input: Input) -> Attempt? {
  run = try @run
  starts_over = is_opener(input, run.trick, run.attempt.plan) and run.step_for(input) is none
  if starts_over { @finish() } else { @time_out(input.at) }
}

// Returns the attempt if this input completes it.
pub fn Session.hear(edit self, input: Input, trick: Trick, plan: Plan) -> Attempt? {
  require plan.roles.size == trick.steps.size

  @spare.retain(other => other.code != input.code)
  if edit @run is some(run) {
    _ = run.land(input)
  } else if is_opener(input, trick, plan) {
    @begin(input, trick, plan)
  } else if input.edge == :press {
    @spare.push(input)
  }

  if (try @run).is_complete() { @finish() } else { none }
}

fn Session.begin(edit self, input: Input, trick: Trick, plan: Plan) {
  require plan.roles.size == trick.steps.size

  var run = Run { trick, began: input.at, attempt: blank(plan) }
  _ = run.land(input)
  for early in @spare {
    if input.at - early.at <= head_start { _ = run.land(early) }
  }

  @spare.clear()
  @run = run
}

fn Session.finish(edit self) -> Attempt? { (try @run.take()).attempt }
