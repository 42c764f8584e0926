// A drill climbs a ladder of stages for one link. The window tightens a frame at a time, and only
// when it's the true one is the rest of the trick joined back on.
import json { Json }
import ./attempt { Attempt }
import ./plan { Plan, is_real }
import ./stage { Slack, Stage, has_lead_in, most_slack, plan_for }
import ./timing
import ./trick { Trick }

pub const hits_to_advance = 3
pub const misses_to_ease = 5
const least_slack = 2

// `widest` is the slack that the drill began with. `hits` and `misses` count those in a row at this
// stage, so one of them is always zero.
pub type Drill {
  pub readonly step: Size,
  pub readonly widest: Slack,
  pub readonly stage: Stage,
  pub readonly hits: Size,
  pub readonly misses: Size,
}
  claim @step > 0 and @hits < hits_to_advance and @misses < misses_to_ease
  claim @hits == 0 or @misses == 0

  // The window is never wider than the drill began.
  claim @stage is not :alone(slack) or slack <= @widest
  claim every method { @step == old @step and @widest == old @widest }

pub Drill is Json

// The window starts wide enough for four in five of these earlier attempts, within limits.
pub fn Drill.new(step: Size, earlier: [Attempt]) -> Drill {
  require step > 0
  claim result.step == step and result.stage == :alone(result.widest) and result.widest > 0
  claim result.hits == 0 and result.misses == 0
  claim 2 <= result.widest <= 6

  // It's the least slack that takes in four in five of the inputs that came.
  spec slips = earlier.filter_map(attempt => frames_outside(attempt, step))
  claim result.widest == 6 or takes_in_most(result.widest, slips)
  claim result.widest == 2 or not takes_in_most(result.widest - 1, slips)

  errors = earlier.filter_map(attempt => frames_outside(attempt, step))
  widest = timing.reach(errors).clamp(least_slack, most_slack)
  Drill { step, widest, stage: :alone(widest), hits: 0, misses: 0 }
}

spec fn takes_in_most(slack: Int, errors: [Int]) -> Bool {
  5 * errors.count(error => error <= slack) >= 4 * errors.size
}

fn frames_outside(attempt: Attempt, step: Size) -> Int? {
  claim if attempt.plan.link(step) is some(link) {
    match attempt.frame(step) {
      some(frame) => result == max(0, max(link.window.earliest - frame, frame - link.window.latest))
      none => result is none
    }
  }

  claim result is not some(frames) or frames >= 0

  match attempt.verdict(step) {
    :hit => 0
    :early(frames) | :late(frames) => frames
    :missed | :unjudged => none
  }
}

pub fn Drill.plan(self, trick: Trick) -> Plan { plan_for(trick, @step, @stage) }

// Whether it's past its first stage, and isn't passed.
pub fn Drill.has_stages_to_lose(self) -> Bool {
  claim result == match @stage {
    :alone(slack) => slack < @widest
    :lead_in | :whole => true
    :passed => false
  }

  @stage != :alone(@widest) and @stage != :passed
}

// The stage that's this far up a ladder.
spec fn rung(height: Size, widest: Slack, with_lead_in: Bool) -> Stage {
  if height <= widest { return :alone(widest - height) }
  if with_lead_in and height == widest + 1 { return :lead_in }
  if height == widest + 1 + Int(with_lead_in) { :whole } else { :passed }
}

// Every stage that there is to clear, easiest first.
pub fn Drill.ladder(self, trick: Trick) -> List<Stage> {
  claim result.size == @widest + if has_lead_in(trick, @step) { 3 } else { 2 }
  claim every at, stage in result { stage == rung(at, @widest, has_lead_in(trick, @step)) }

  var stages = List<Stage>(), next = Stage.alone(@widest)
  while next != :passed {
    invariant next == rung(stages.size, @widest, has_lead_in(trick, @step))

    stages.push(next)
    next = harder(next, has_lead_in(trick, @step))
  }

  stages
}

fn harder(stage: Stage, with_lead_in: Bool) -> Stage {
  match stage {
    :alone(slack) if slack > 0 => :alone(slack - 1)
    :alone(_) => if with_lead_in { :lead_in } else { :whole }
    :lead_in => :whole
    :whole | :passed => :passed
  }
}

fn easier(stage: Stage, with_lead_in: Bool, widest: Slack) -> Stage {
  match stage {
    :alone(slack) => if slack < widest { :alone(slack + 1) } else { stage }
    :lead_in => :alone(0)
    :whole => if with_lead_in { :lead_in } else { :alone(0) }
    :passed => :passed
  }
}

// Takes account of an attempt, unless it was made at some other stage. A slowed one only counts
// while there's slack.
pub fn Drill.count(edit self, attempt: Attempt, trick: Trick) {
  spec counts = attempt.plan == Plan { ..old @plan(trick), speed: attempt.plan.speed }
    and old @stage != :passed
    and (attempt.plan.speed == :full or (old @stage is :alone(slack) and slack > 0))
  spec advances = counts and attempt.is_landed() and old @hits == 2
  spec eases = counts and not attempt.is_landed() and old @misses == 4

  // Nothing is joined on while the window is wider than the true one.
  claim if old @stage is :alone(slack) and slack > 0 { @stage is :alone(_) }

  // Three hits in a row take exactly one frame off each side, and then begin the joining.
  claim if advances {
    match old @stage {
      :alone(0) => @stage == if has_lead_in(trick, @step) { :lead_in } else { :whole }
      :alone(slack) => @stage == :alone(slack - 1)
      :lead_in => @stage == :whole
      :whole | :passed => @stage == :passed
    }
  }

  // Five misses in a row go back exactly one stage, unless it's the first.
  claim if eases {
    match old @stage {
      :alone(slack) => @stage == :alone(min(slack + 1, @widest))
      :lead_in => @stage == :alone(0)
      :whole => @stage == if has_lead_in(trick, @step) { :lead_in } else { :alone(0) }
      :passed => false
    }
  }

  // A drill never skips a stage of the ladder that's shown, and a hit never takes it down.
  claim every at, stage in old @ladder(trick) {
    if stage == old @stage {
      neighbor = if attempt.is_landed() { at + 1 } else { max(at - 1, 0) }
      @stage == stage or @stage == (old @ladder(trick).get(neighbor) else :passed)
    }
  }

  claim if not advances and not eases { @stage == old @stage }
  claim if counts {
    @hits == (if attempt.is_landed() and not advances { old @hits + 1 } else { 0 })
      and @misses == (if not attempt.is_landed() and not eases { old @misses + 1 } else { 0 })
  }

  claim if not counts { identical(self, old self) }

  // Once the window is the true one, slowing it neither earns nor loses anything.
  claim if attempt.plan.speed != :full and old @stage is :alone(0) | :lead_in | :whole {
    identical(self, old self)
  }

  // A drill is only passed by landing the whole trick.
  claim if @stage == :passed and old @stage != :passed { old @stage == :whole and advances }

  // Each of the hits that pass it is at the real trick, whatever was slowed on the way there.
  claim if @stage == :passed and old @stage != :passed or @stage == :whole and @hits > old @hits {
    is_real(attempt.plan, trick) and attempt.is_landed()
  }

  claim if @stage == :whole and old @stage != :whole { @hits == 0 }

  if Plan { ..attempt.plan, speed: :full } != @plan(trick) or @stage == :passed { return }
  if @stage.needs_full_speed() and attempt.plan.speed != :full { return }
  with_lead_in = has_lead_in(trick, @step)
  (hits, misses) = if attempt.is_landed() { (@hits + 1, 0) } else { (0, @misses + 1) }
  if hits == hits_to_advance {
    @move_to(harder(@stage, with_lead_in))
  } else if misses == misses_to_ease {
    @move_to(easier(@stage, with_lead_in, @widest))
  } else {
    (@hits, @misses) = (hits, misses)
  }
}

fn Drill.move_to(edit self, stage: Stage) {
  proved require stage is not :alone(slack) or slack <= @widest

  (@stage, @hits, @misses) = (stage, 0, 0)
}
