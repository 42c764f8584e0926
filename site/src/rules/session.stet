// Sorts a stream of strokes into attempts. An attempt begins when its plan's first key is pressed.
import ./attempt { Attempt }
import ./frames { Micros }
import ./keys { Stroke }
import ./plan { Plan }
import ./run { Run, has_filled, head_start, is_opener, is_to_come, opens }
import ./trick { Trick }

part proofs/session

// `spare` holds the presses that the next attempt may take, of keys that are still down. They're
// the ones that no step has taken, and those that this attempt may give up.
pub type Session { pub readonly run: Run?, spare: List<Stroke> }
  claim every stroke in @spare { stroke.edge == :press }
  claim every later in 0..@spare.size {
    every earlier in 0..later { @spare[earlier].code != @spare[later].code }
  }

pub fn Session.new() -> Session {
  claim result.run is none and result.spare.is_empty()

  Session { run: none, spare: [] }
}

// A run's attempt is handed over just as it stands, and the presses in it are no longer spare.
spec fn hands_over(run: Run, before: Session, after: Session, ended: Attempt?) -> Bool {
  ended == run.attempt and after.run is none and every press: Stroke {
    after.spare.has(press) == (before.spare.has(press) and not run.may_give_up(press))
  }
}

spec fn ends_or_stays(before: Session, after: Session, ended: Attempt?) -> Bool {
  if ended is none {
    identical(after, before)
  } else {
    before.run is some(run) and hands_over(run, before, after, ended)
  }
}

// Whether the attempt has a press that the next could still take, so that its verdict has to wait.
fn Session.is_in_doubt(self, now: Micros) -> Bool {
  claim result
    == (@run is some(run)
      and any press in @spare { now - press.at <= 120_000 and run.may_give_up(press) })

  run = @run else return false
  @spare.any(press => now - press.at <= head_start and run.may_give_up(press))
}

// Call this when it's no longer known which keys are down. No verdict waits on one after that.
pub fn Session.forget_presses(edit self) {
  claim @run == old @run and @spare.is_empty()

  @spare.clear()
}

// Ends the attempt if its time has run out, and returns it.
pub fn Session.time_out(edit self, now: Micros) -> Attempt? {
  claim ends_or_stays(old self, self, result)
  claim if old @run is some(run) {
    (result is none) == (now <= run.deadline() or old @is_in_doubt(now))
  }

  // No attempt is cut short while one of its inputs still has time to come.
  claim if old @run is some(run) and run.is_worth_waiting(now, run.wait()) { result is none }

  if now <= (try @run).deadline() or @is_in_doubt(now) { return none }
  @finish()
}

// A press that would go to the next attempt can't keep this one waiting for the first key.
fn Session.is_restarted_by(self, stroke: Stroke) -> Bool {
  run = @run else return false
  run.is_restarted_by(stroke) or run.without(@spare, stroke.at).is_restarted_by(stroke)
}

// Ends the attempt if this stroke is too late for it, or is the first key being pressed afresh.
// Call this before `hear`, since an attempt's end can change the plan for the next.
pub fn Session.end_before(edit self, stroke: Stroke) -> Attempt? {
  spec restarts = old @is_restarted_by(stroke)
  claim if restarts and old @run is some(run) {
    hands_over(run.without(old @spare, stroke.at), old self, self, result)
  } else {
    ends_or_stays(old self, self, result)
  }

  claim if old @run is some(run) {
    (result is none)
      == (not restarts and (stroke.at <= run.deadline() or old @is_in_doubt(stroke.at)))
  }

  // Starting afresh never costs the new attempt a spare press from just before it.
  claim if restarts {
    every press in old @spare { stroke.at - press.at > 120_000 or @spare.has(press) }
  }

  // No press of the first key is swallowed. If it doesn't end this attempt, it's part of it.
  claim if @run is some(run) and opens(stroke, run.trick, run.attempt.plan) {
    run.wants(stroke) and stroke.at <= run.deadline()
  }

  // A stroke that a step is waiting for, and that comes in time, is left for `hear` to take.
  claim if old @run is some(run) {
    if opens(stroke, run.trick, run.attempt.plan) {
      rest = run.without(old @spare, stroke.at)
      if run.is_ready_for(stroke, 500_000) and rest.is_ready_for(stroke, 500_000) { result is none }
    } else {
      if run.is_ready_for(stroke, run.wait()) { result is none }
    }
  }

  if not @is_restarted_by(stroke) { return @time_out(stroke.at) }
  @run = (try @run).without(@spare, stroke.at)
  @finish()
}

// The attempt that was just handed over, or else the one that's under way.
spec fn Session.latest(self, ended: Attempt?) -> Attempt? {
  if ended is none { @run?.attempt } else { ended }
}

spec fn is_taken_for_good(press: Stroke, before: Run?, after: Run?) -> Bool {
  before is some(run)
    and run.wants(press)
    and press.at <= run.deadline()
    and not (after is some(going_on) and going_on.may_give_up(press))
}

// Returns the attempt if this stroke completes it.
pub fn Session.hear(edit self, stroke: Stroke, trick: Trick, plan: Plan) -> Attempt? {
  require plan.roles.size == trick.steps.size

  // A stroke that a step is waiting for fills it, unless the attempt is out of time. The attempt
  // keeps the plan that it began with, whatever is asked for now.
  claim if old @run is some(before) {
    @latest(result) is some(after)
      and if stroke.at <= before.deadline() {
        has_filled(stroke, before, after)
      } else {
        after == before.attempt
      }
  }

  claim if old @run is some(before) and @run is some(after) {
    after.trick == before.trick and after.began == before.began
  }

  // Otherwise, an attempt at this plan begins just when its first key is pressed.
  claim if old @run is none { (@latest(result) is not none) == opens(stroke, trick, plan) }
  claim if old @run is none and @latest(result) is some(begun) {
    begun.plan == plan and is_begun_with(stroke, old @spare, trick, begun)
  }

  claim if old @run is none and @run is some(begun) {
    begun.trick == trick and begun.began == stroke.at
  }

  // No press is thrown away. One that this attempt doesn't take for good is kept for the next.
  claim if stroke.edge == :press and old @run is not none {
    @spare.has(stroke) != is_taken_for_good(stroke, old @run, @run)
  }

  // A press is kept until its key is heard from again, or an attempt begins or ends with it.
  spec begins = old @run is none and opens(stroke, trick, plan)
  claim every other: Stroke {
    @spare.has(other)
      == (not begins
        and if other.code == stroke.code {
          other == stroke
            and stroke.edge == :press
            and not is_taken_for_good(stroke, old @run, @run)
        } else {
          old @spare.has(other)
            and not (result is not none and old @run is some(before) and before.may_give_up(other))
        })
  }

  // An attempt is handed over as soon as it's sure of all its inputs, and none is left behind.
  claim if @latest(result) is some(attempt) {
    (result is none)
      == (@is_in_doubt(stroke.at) or any at in 0..attempt.times.size { is_to_come(attempt, at) })
  }

  claim if result is not none { @run is none }

  @spare.retain(other => other.code != stroke.code)
  if edit @run is some(run) {
    is_taken = stroke.at <= run.deadline() and run.fill(stroke)
    if stroke.edge == :press and (not is_taken or run.may_give_up(stroke)) { @spare.push(stroke) }
  } else if is_opener(stroke, trick, plan) {
    @begin(stroke, trick, plan)
  } else if stroke.edge == :press {
    @spare.push(stroke)
  }

  if (try @run).is_complete() and not @is_in_doubt(stroke.at) { @finish() } else { none }
}

// Whether this step is the first that the plan has for a stroke's key, and asks for its edge.
spec fn is_first_for(stroke: Stroke, at: Size, trick: Trick, plan: Plan) -> Bool {
  plan.roles[at] != :left_out
    and trick.steps[at].key.code == stroke.code
    and trick.steps[at].edge == stroke.edge
    and every earlier in 0..at {
      plan.roles[earlier] == :left_out or trick.steps[earlier].key.code != stroke.code
    }
}

// A new attempt holds its first press, the other keys that went down just before, and nothing else.
spec fn is_begun_with(first: Stroke, spare: [Stroke], trick: Trick, begun: Attempt) -> Bool {
  begun.times.size == trick.steps.size and every at in 0..trick.steps.size {
    if trick.steps[at].key.code == first.code {
      begun.times[at] == if is_first_for(first, at, trick, begun.plan) { some(0) } else { none }
    } else {
      (every early in spare {
        if first.at - early.at <= 120_000 and is_first_for(early, at, trick, begun.plan) {
          begun.times[at] == early.at - first.at
        }
      })
        and (begun.times[at] is none or any early in spare {
          first.at - early.at <= 120_000 and is_first_for(early, at, trick, begun.plan)
        })
    }
  }
}

fn Session.begin(edit self, stroke: Stroke, trick: Trick, plan: Plan) {
  require plan.roles.size == trick.steps.size
  proved require every early in @spare { early.code != stroke.code }
  claim @run is some(run)
    and run.trick == trick
    and run.began == stroke.at
    and run.attempt.plan == plan
    and is_begun_with(stroke, old @spare, trick, run.attempt)

  var run = Run(trick, plan, stroke.at)
  _ = run.fill(stroke)
  for done, early in @spare {
    invariant is_begun_with(stroke, @spare[..done], trick, run.attempt)

    if stroke.at - early.at <= head_start { _ = run.fill(early) }
  }

  @spare.clear()
  @run = run
}

fn Session.finish(edit self) -> Attempt? {
  claim if old @run is some(run) { hands_over(run, old self, self, result) }

  run = try @run.take()
  @spare.retain(press => not run.may_give_up(press))
  run.attempt
}
