// A drill climbs a ladder of stages for one link. The window tightens a frame at a time, and only
// when it's the true one is the rest of the trick joined back on.
import json { Json }
import ./attempt { Attempt }
import ./plan { Plan }
import ./stage { Slack, Stage, has_lead_in, most_slack, plan_for }
import ./timing
import ./trick { Trick }

pub const hits_to_advance = 3
pub const misses_to_ease = 5
const least_slack = 2

// `widest` is the slack that the drill began with. `hits` and `misses` count those in a row at this
// stage, so one of them is always zero.
pub type Drill {
  pub readonly step: Size,
  pub readonly widest: Slack,
  pub readonly stage: Stage,
  pub readonly hits: Size,
  pub readonly misses: Size,
}
  claim @step > 0 and @hits < hits_to_advance and @misses < misses_to_ease

pub Drill is Json

// The window starts wide enough for four in five of these earlier attempts, within limits.
pub fn Drill.new(step: Size, earlier: [Attempt]) -> Drill {
  require step > 0
  claim result.step == step and result.stage == :alone(result.widest) and result.widest > 0

  errors = earlier.filter_map(attempt => frames_outside(attempt, step))
  widest = timing.reach(errors).clamp(least_slack, most_slack)
  Drill { step, widest, stage: :alone(widest), hits: 0, misses: 0 }
}

fn frames_outside(attempt: Attempt, step: Size) -> Int? {
  match attempt.verdict(step) {
    :hit => 0
    :early(frames) | :late(frames) => frames
    :missed | :unjudged => none
  }
}

pub fn Drill.plan(self, trick: Trick) -> Plan { plan_for(trick, @step, @stage) }

// Every stage that there is to clear, easiest first.
pub fn Drill.ladder(self, trick: Trick) -> List<Stage> {
  var stages = List<Stage>(), next = Stage.alone(@widest)
  while next != :passed {
    stages.push(next)
    next = harder(next, has_lead_in(trick, @step))
  }

  stages
}

fn harder(stage: Stage, with_lead_in: Bool) -> Stage {
  match stage {
    :alone(slack) if slack > 0 => :alone(slack - 1)
    :alone(_) => if with_lead_in { :lead_in } else { :whole }
    :lead_in => :whole
    :whole | :passed => :passed
  }
}

fn easier(stage: Stage, with_lead_in: Bool, widest: Slack) -> Stage {
  match stage {
    :alone(slack) => if slack < widest { :alone(slack + 1) } else { stage }
    :lead_in => :alone(0)
    :whole => if with_lead_in { :lead_in } else { :alone(0) }
    :passed => :passed
  }
}

// Takes account of an attempt, unless it was made at some other stage.
pub fn Drill.count(edit self, attempt: Attempt, trick: Trick) {
  spec counts = attempt.plan == old @plan(trick) and old @stage != :passed
  spec advances = counts and attempt.is_landed() and old @hits == hits_to_advance - 1
  spec eases = counts and not attempt.is_landed() and old @misses == misses_to_ease - 1

  // Nothing is joined on while the window is wider than the true one.
  claim if old @stage is :alone(slack) and slack > 0 { @stage is :alone(_) }

  // Three hits in a row take exactly one frame off each side, and then begin the joining.
  claim if advances {
    match old @stage {
      :alone(0) => @stage is :lead_in | :whole
      :alone(slack) => @stage == :alone(slack - 1)
      :lead_in => @stage == :whole
      :whole | :passed => @stage == :passed
    }
  }

  claim if not advances and not eases { @stage == old @stage }
  claim if counts {
    @hits == (if attempt.is_landed() and not advances { old @hits + 1 } else { 0 })
  }

  claim if not counts { identical(self, old self) }

  // A drill is only passed by landing the whole trick.
  claim if @stage == :passed and old @stage != :passed { old @stage == :whole and advances }

  if attempt.plan != @plan(trick) or @stage == :passed { return }
  with_lead_in = has_lead_in(trick, @step)
  (hits, misses) = if attempt.is_landed() { (@hits + 1, 0) } else { (0, @misses + 1) }
  if hits == hits_to_advance {
    @move_to(harder(@stage, with_lead_in))
  } else if misses == misses_to_ease {
    @move_to(easier(@stage, with_lead_in, @widest))
  } else {
    (@hits, @misses) = (hits, misses)
  }
}

fn Drill.move_to(edit self, stage: Stage) { (@stage, @hits, @misses) = (stage, 0, 0) }
