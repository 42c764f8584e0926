// Sorts a stream of inputs into attempts. An attempt begins when its plan's first key is pressed.
import ./attempt { Attempt }
import ./frames { FrameWindow, Micros, Pace, to_micros, whole_frames }
import ./keys { Input }
import ./plan { Plan }
import ./stage { is_released_by, press_for }
import ./timeline { Cue, is_true_to }
import ./trick { Trick }

part proofs/session

// How long an input is waited for after its window has closed, so that a late one can be plotted.
const grace: Micros = 500_000

// The wait is longer while an attempt would still be a false start, so that a bad miss is counted.
const long_grace: Micros = 3_000_000

// An untimed input is given longer, since it has no window to miss.
const untimed_grace: Micros = 3_000_000

// Two keys that are meant to go down together come in either order. So a press that comes this
// little before an attempt begins is taken as part of it.
const head_start: Micros = 120_000

// An attempt that's under way.
pub type Run { trick: Trick, pub readonly began: Micros, pub readonly attempt: Attempt }
  claim @attempt.times.size == @trick.steps.size

pub fn blank(plan: Plan) -> Attempt { Attempt { plan, times: List.filled(plan.roles.size, none) } }

fn Run.awaits(self, step: Size) -> Bool {
  @attempt.plan.includes(step) and @attempt.times[step] is none
}

// A key's steps are taken in order, so an input can only be for the first one that's still to come.
spec fn is_wanted(input: Input, at: Size, trick: Trick, attempt: Attempt) -> Bool {
  is_to_come(attempt, at)
    and trick.steps[at].key.code == input.code
    and trick.steps[at].edge == input.edge
    and every earlier in 0..at {
      not (is_to_come(attempt, earlier) and trick.steps[earlier].key.code == input.code)
    }
}

spec fn Run.wants(self, input: Input) -> Bool {
  any at in 0..@trick.steps.size { is_wanted(input, at, @trick, @attempt) }
}

spec fn is_to_come(attempt: Attempt, at: Size) -> Bool {
  attempt.plan.roles[at] != :left_out and attempt.times[at] is none
}

// The step that was waiting for this input has its time, and nothing else has changed.
spec fn has_landed(input: Input, before: Run, after: Attempt) -> Bool {
  after.plan == before.attempt.plan and every at in 0..before.trick.steps.size {
    if is_wanted(input, at, before.trick, before.attempt) {
      after.times[at] == input.at - before.began
    } else {
      after.times[at] == before.attempt.times[at]
    }
  }
}

fn Run.step_for(self, input: Input) -> Size? {
  claim result is not some(found) or found < @trick.steps.size
  claim every at in 0..@trick.steps.size {
    (result == at) == is_wanted(input, at, @trick, @attempt)
  }

  for at, step in @trick.steps {
    if step.key.code == input.code and @awaits(at) {
      return if step.edge == input.edge { at } else { none }
    }
  }

  none
}

// Returns false if no step was waiting for this input.
fn Run.land(edit self, input: Input) -> Bool {
  claim @trick == old @trick and @began == old @began and has_landed(input, old self, @attempt)
  claim result == any at in 0..@trick.steps.size { is_wanted(input, at, @trick, old @attempt) }

  // An input only lands a step that asks for its key and edge, and never moves one that has landed.
  claim every at in 0..@trick.steps.size {
    @attempt.times[at] == old @attempt.times[at]
      or (old @attempt.times[at] is none
        and @attempt.times[at] == input.at - @began
        and @trick.steps[at].key.code == input.code
        and @trick.steps[at].edge == input.edge)
  }

  // One press can't do for two steps.
  claim every a in 0..@trick.steps.size {
    every b in 0..a {
      @attempt.times[a] == old @attempt.times[a] or @attempt.times[b] == old @attempt.times[b]
    }
  }

  // It makes no difference to which other keys' presses may be given up.
  claim every other: Input {
    other.code == input.code or @may_give_up(other) == old @may_give_up(other)
  }

  step = @step_for(input) else return false
  @attempt.times[step] = input.at - @began
  true
}

// Whether it's at most `wait` past a step's window, or three seconds into the attempt if the step
// is untimed. A window that's counted from an input which hasn't come has no end yet.
spec fn Run.has_time_for(self, at: Size, now: Int, wait: Micros) -> Bool {
  match @attempt.plan.roles[at] {
    :left_out => false
    :untimed => now - @began <= 3_000_000
    :timed(link) => @attempt.times[link.reference] is some(from)
      and is_by_end_of(link.window, now - @began - from - wait, @attempt.plan.pace())
  }
}

// A window ends half a frame after its last frame. The unit here is a frame over 10 billion.
spec fn is_by_end_of(window: FrameWindow, elapsed: Int, pace: Pace) -> Bool {
  elapsed * pace.units <= window.latest * 10_000_000_000 + 5_000_000_000
}

spec fn Run.is_worth_waiting(self, now: Micros, wait: Micros) -> Bool {
  any at in 0..@trick.steps.size { is_to_come(@attempt, at) and @has_time_for(at, now, wait) }
}

spec fn Run.is_ready_for(self, input: Input, wait: Micros) -> Bool {
  any at in 0..@trick.steps.size {
    is_wanted(input, at, @trick, @attempt) and @has_time_for(at, input.at, wait)
  }
}

fn Run.wait(self) -> Micros {
  claim result == if is_false_start(@attempt, @trick) { 3_000_000 } else { 500_000 }

  if is_false_start(@attempt, @trick) { long_grace } else { grace }
}

// The time at which to give up on the steps that are still to come.
fn Run.deadline(self) -> Micros { @deadline_with(@wait()) }

fn Run.deadline_with(self, wait: Micros) -> Micros {
  claim every now: Micros {
    if @is_worth_waiting(now, wait) { now <= result }
  }

  // Only an untimed step is waited for any longer than that.
  claim result == @began or @is_worth_waiting(result, wait) or any at in 0..@trick.steps.size {
    is_to_come(@attempt, at) and @attempt.plan.roles[at] == :untimed
  }

  waiting = timeline.cues(@trick, @attempt).filter(cue => cue.landed is none)
  prove every cue in waiting { is_true_to(cue, @attempt) and is_to_come(@attempt, cue.step) }

  @began + (waiting.filter_map(cue => @last_chance(cue, wait)).max() else 0)
}

// A step whose reference hasn't landed has no time of its own yet.
fn Run.last_chance(self, cue: Cue, wait: Micros) -> Micros? {
  claim if is_true_to(cue, @attempt) and cue.target is not none and result is some(last) {
    @has_time_for(cue.step, @began + last, wait)
  }

  pace = @attempt.plan.pace()
  target = cue.target else return to_micros(cue.due, pace) + untimed_grace
  (try @attempt.times[target.reference]) + to_micros(target.window.closes(), pace) + wait
}

fn Run.is_complete(self) -> Bool {
  claim result == not any at in 0..@attempt.times.size { is_to_come(@attempt, at) }

  every step in 0..@trick.steps.size { not @awaits(step) }
}

fn is_opener(input: Input, trick: Trick, plan: Plan) -> Bool {
  input.edge == :press and trick.steps[plan.opener() else return false].key.code == input.code
}

// Only the first key was tapped, which is more likely a stray touch than a try at the trick. But if
// letting go of it is the very next thing to do, a tap is a try.
pub fn is_false_start(attempt: Attempt, trick: Trick) -> Bool {
  require attempt.times.size == trick.steps.size
  claim if attempt.plan.opener() is some(first) {
    result == not any at in 0..attempt.times.size {
      at != first
        and attempt.times[at] is not none
        and (not is_released_by(trick, first, at) or next_due(trick, attempt.plan) == at)
    }
  }

  first = attempt.plan.opener() else return true
  every at in 0..attempt.times.size {
    at == first
      or attempt.times[at] is none
      or (press_for(trick, at) == first and next_due(trick, attempt.plan) != at)
  }
}

// The step whose cue comes next after the first press. A tie goes to the one that's listed first.
fn next_due(trick: Trick, plan: Plan) -> Size? {
  spec rest = timeline.cues(trick, blank(plan)).filter(cue => cue.step != plan.opener())
  claim match result {
    none => rest.is_empty()
    some(next) => any cue in rest {
      cue.step == next and every other in rest {
        cue.due < other.due or (cue.due == other.due and next <= other.step)
      }
    }
  }

  later = timeline.cues(trick, blank(plan)).filter(cue => cue.step != plan.opener())
  later.min_by(cue => (cue.due, cue.step))?.step
}

// Whether this press landed late, on a step whose window opens together with the first input. It
// may then really be half of the next attempt's chord.
fn Run.is_late_in_chord(self, press: Input, at: Size) -> Bool {
  @attempt.plan.last_frame_in_chord(at) is some(last_frame)
    and @trick.steps[at].key.code == press.code
    and @trick.steps[at].edge == :press
    and @attempt.times[at] == press.at - @began
    and whole_frames(press.at - @began, @attempt.plan.pace()) > last_frame
}

fn Run.may_give_up(self, press: Input) -> Bool {
  any at in 0..@trick.steps.size { @is_late_in_chord(press, at) }
}

// What would be left of this attempt if another began now, and took its share of these presses.
fn Run.without(self, presses: [Input], now: Micros) -> Run {
  claim result.trick == @trick and result.began == @began and result.attempt.plan == @attempt.plan
  claim every at in 0..@trick.steps.size {
    is_given_up = any press in presses {
      now - press.at <= 120_000 and @is_late_in_chord(press, at)
    }

    result.attempt.times[at] == if is_given_up { none } else { @attempt.times[at] }
  }

  times = List.filled_by(@trick.steps.size, at => {
    is_taken = presses.any(press => now - press.at <= head_start and @is_late_in_chord(press, at))
    if is_taken { none } else { @attempt.times[at] }
  })

  Run { ..self, attempt: Attempt { plan: @attempt.plan, times } }
}

// `spare` holds the presses that the next attempt may take, of keys that are still down. They're
// the ones that no step has taken, and those that this attempt may give up.
pub type Session { pub readonly run: Run?, spare: List<Input> }
  claim every input in @spare { input.edge == :press }
  claim every later in 0..@spare.size {
    every earlier in 0..later { @spare[earlier].code != @spare[later].code }
  }

pub fn Session.new() -> Session {
  claim result.run is none and result.spare.is_empty()

  Session { run: none, spare: [] }
}

// A run's attempt is handed over just as it stands, and the presses in it are no longer spare.
spec fn hands_over(run: Run, before: Session, after: Session, ended: Attempt?) -> Bool {
  ended == run.attempt and after.run is none and every press: Input {
    after.spare.has(press) == (before.spare.has(press) and not run.may_give_up(press))
  }
}

spec fn ends_or_stays(before: Session, after: Session, ended: Attempt?) -> Bool {
  if ended is none {
    identical(after, before)
  } else {
    before.run is some(run) and hands_over(run, before, after, ended)
  }
}

// Whether the attempt has a press that the next could still take, so that its verdict has to wait.
fn Session.is_in_doubt(self, now: Micros) -> Bool {
  claim result
    == (@run is some(run)
      and any press in @spare { now - press.at <= 120_000 and run.may_give_up(press) })

  run = @run else return false
  @spare.any(press => now - press.at <= head_start and run.may_give_up(press))
}

// Call this when it's no longer known which keys are down. No verdict waits on one after that.
pub fn Session.forget_presses(edit self) {
  claim @run == old @run and @spare.is_empty()

  @spare.clear()
}

// Ends the attempt if its time has run out, and returns it.
pub fn Session.time_out(edit self, now: Micros) -> Attempt? {
  claim ends_or_stays(old self, self, result)
  claim if old @run is some(run) {
    (result is none) == (now <= run.deadline() or old @is_in_doubt(now))
  }

  // No attempt is cut short while one of its inputs still has time to come.
  claim if old @run is some(run) and run.is_worth_waiting(now, run.wait()) { result is none }

  if now <= (try @run).deadline() or @is_in_doubt(now) { return none }
  @finish()
}

// Whether this is the first key being pressed afresh. That key never gets the longer wait, since it
// couldn't be told from a new try.
fn Run.is_restarted_by(self, input: Input) -> Bool {
  claim result
    == (opens(input, @trick, @attempt.plan)
      and (not @wants(input) or input.at > @deadline_with(500_000)))

  is_opener(input, @trick, @attempt.plan)
    and (@step_for(input) is none or input.at > @deadline_with(grace))
}

// A press that would go to the next attempt can't keep this one waiting for the first key.
fn Session.is_restarted_by(self, input: Input) -> Bool {
  run = @run else return false
  run.is_restarted_by(input) or run.without(@spare, input.at).is_restarted_by(input)
}

// Ends the attempt if this input is too late for it, or is the first key being pressed afresh.
// Call this before `hear`, since an attempt's end can change the plan for the next.
pub fn Session.end_before(edit self, input: Input) -> Attempt? {
  spec restarts = old @is_restarted_by(input)
  claim if restarts and old @run is some(run) {
    hands_over(run.without(old @spare, input.at), old self, self, result)
  } else {
    ends_or_stays(old self, self, result)
  }

  claim if old @run is some(run) {
    (result is none)
      == (not restarts and (input.at <= run.deadline() or old @is_in_doubt(input.at)))
  }

  // Starting afresh never costs the new attempt a spare press from just before it.
  claim if restarts {
    every press in old @spare { input.at - press.at > 120_000 or @spare.has(press) }
  }

  // No press of the first key is swallowed. If it doesn't end this attempt, it's part of it.
  claim if @run is some(run) and opens(input, run.trick, run.attempt.plan) {
    run.wants(input) and input.at <= run.deadline()
  }

  // An input that a step is waiting for, and that comes in time, is left for `hear` to land.
  claim if old @run is some(run) {
    if opens(input, run.trick, run.attempt.plan) {
      rest = run.without(old @spare, input.at)
      if run.is_ready_for(input, 500_000) and rest.is_ready_for(input, 500_000) { result is none }
    } else {
      if run.is_ready_for(input, run.wait()) { result is none }
    }
  }

  if not @is_restarted_by(input) { return @time_out(input.at) }
  @run = (try @run).without(@spare, input.at)
  @finish()
}

// The attempt that was just handed over, or else the one that's under way.
spec fn Session.latest(self, ended: Attempt?) -> Attempt? {
  if ended is none { @run?.attempt } else { ended }
}

spec fn is_taken_for_good(press: Input, before: Run?, after: Run?) -> Bool {
  before is some(run)
    and run.wants(press)
    and press.at <= run.deadline()
    and not (after is some(going_on) and going_on.may_give_up(press))
}

// Returns the attempt if this input completes it.
pub fn Session.hear(edit self, input: Input, trick: Trick, plan: Plan) -> Attempt? {
  require plan.roles.size == trick.steps.size

  // An input that a step is waiting for does land, unless the attempt is out of time. The attempt
  // keeps the plan that it began with, whatever is asked for now.
  claim if old @run is some(before) {
    @latest(result) is some(after)
      and if input.at <= before.deadline() {
        has_landed(input, before, after)
      } else {
        after == before.attempt
      }
  }

  claim if old @run is some(before) and @run is some(after) {
    after.trick == before.trick and after.began == before.began
  }

  // Otherwise, an attempt at this plan begins just when its first key is pressed.
  claim if old @run is none { (@latest(result) is not none) == opens(input, trick, plan) }
  claim if old @run is none and @latest(result) is some(begun) {
    begun.plan == plan and is_begun_with(input, old @spare, trick, begun)
  }

  claim if old @run is none and @run is some(begun) {
    begun.trick == trick and begun.began == input.at
  }

  // No press is thrown away. One that this attempt doesn't take for good is kept for the next.
  claim if input.edge == :press and old @run is not none {
    @spare.has(input) != is_taken_for_good(input, old @run, @run)
  }

  // A press is kept until its key is heard from again, or an attempt begins or ends with it.
  spec begins = old @run is none and opens(input, trick, plan)
  claim every other: Input {
    @spare.has(other)
      == (not begins
        and if other.code == input.code {
          other == input and input.edge == :press and not is_taken_for_good(input, old @run, @run)
        } else {
          old @spare.has(other)
            and not (result is not none and old @run is some(before) and before.may_give_up(other))
        })
  }

  // An attempt is handed over as soon as it's sure of all its inputs, and none is left behind.
  claim if @latest(result) is some(attempt) {
    (result is none)
      == (@is_in_doubt(input.at) or any at in 0..attempt.times.size { is_to_come(attempt, at) })
  }

  claim if result is not none { @run is none }

  @spare.retain(other => other.code != input.code)
  if edit @run is some(run) {
    lands = input.at <= run.deadline() and run.land(input)
    if input.edge == :press and (not lands or run.may_give_up(input)) { @spare.push(input) }
  } else if is_opener(input, trick, plan) {
    @begin(input, trick, plan)
  } else if input.edge == :press {
    @spare.push(input)
  }

  if (try @run).is_complete() and not @is_in_doubt(input.at) { @finish() } else { none }
}

spec fn opens(input: Input, trick: Trick, plan: Plan) -> Bool {
  input.edge == :press
    and plan.opener() is some(first)
    and trick.steps[first].key.code == input.code
}

// Whether this step is the first that the plan has for an input's key, and asks for its edge.
spec fn is_first_for(input: Input, at: Size, trick: Trick, plan: Plan) -> Bool {
  plan.roles[at] != :left_out
    and trick.steps[at].key.code == input.code
    and trick.steps[at].edge == input.edge
    and every earlier in 0..at {
      plan.roles[earlier] == :left_out or trick.steps[earlier].key.code != input.code
    }
}

// A new attempt holds its first press, the other keys that went down just before, and nothing else.
spec fn is_begun_with(first: Input, spare: [Input], trick: Trick, begun: Attempt) -> Bool {
  begun.times.size == trick.steps.size and every at in 0..trick.steps.size {
    if trick.steps[at].key.code == first.code {
      begun.times[at] == if is_first_for(first, at, trick, begun.plan) { some(0) } else { none }
    } else {
      (every early in spare {
        if first.at - early.at <= 120_000 and is_first_for(early, at, trick, begun.plan) {
          begun.times[at] == early.at - first.at
        }
      })
        and (begun.times[at] is none or any early in spare {
          first.at - early.at <= 120_000 and is_first_for(early, at, trick, begun.plan)
        })
    }
  }
}

fn Session.begin(edit self, input: Input, trick: Trick, plan: Plan) {
  require plan.roles.size == trick.steps.size
  proved require every early in @spare { early.code != input.code }
  claim @run is some(run)
    and run.trick == trick
    and run.began == input.at
    and run.attempt.plan == plan
    and is_begun_with(input, old @spare, trick, run.attempt)

  var run = Run { trick, began: input.at, attempt: blank(plan) }
  _ = run.land(input)
  for done, early in @spare {
    invariant is_begun_with(input, @spare[..done], trick, run.attempt)

    if input.at - early.at <= head_start { _ = run.land(early) }
  }

  @spare.clear()
  @run = run
}

fn Session.finish(edit self) -> Attempt? {
  claim if old @run is some(run) { hands_over(run, old self, self, result) }

  run = try @run.take()
  @spare.retain(press => not run.may_give_up(press))
  run.attempt
}
