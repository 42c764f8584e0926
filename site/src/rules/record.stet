// How someone has done at the real trick. Every success rate that the page shows comes from here.
import ./attempt { Attempt }
import ./frames { Fine, FrameWindow }
import ./plan { is_real }
import ./ranking { Tally, weakest }
import ./timing { Timing, analyze, misses_without }
import ./trick { Trick }

// The attempts are in the order in which they were made.
pub type Record { pub readonly trick: Trick, pub readonly attempts: List<Attempt> }
  claim every attempt in @attempts { is_real(attempt.plan, @trick) }

pub data Score { landed: Size, made: Size } where landed <= made

// Keeps the attempts that were made with the trick's true windows, and no others.
pub fn Record.new(trick: Trick, log: [Attempt]) -> Record {
  claim result.trick == trick
  claim result.attempts == log.filter(attempt => is_real(attempt.plan, trick))

  var record = Record { trick, attempts: [] }
  for attempt in log { _ = record.add(attempt) }
  record
}

// Returns false if the attempt isn't a real one, and so is left out.
pub fn Record.add(edit self, attempt: Attempt) -> Bool {
  claim result == is_real(attempt.plan, @trick) and @trick == old @trick
  claim @attempts == if result { old @attempts + [attempt] } else { old @attempts }

  if not is_real(attempt.plan, @trick) { return false }
  @attempts.push(attempt)
  true
}

pub fn Record.latest(self, count: Size) -> Record {
  claim result.trick == @trick and result.attempts.size == min(count, @attempts.size)
  claim result.attempts == @attempts[@attempts.size - result.attempts.size..]

  Record { trick: @trick, attempts: @attempts[max(@attempts.size - count, 0)..].list() }
}

pub fn Record.between(self, from: Size, to: Size) -> Record {
  require from <= to <= @attempts.size
  claim result.trick == @trick and result.attempts == @attempts[from..to]

  Record { trick: @trick, attempts: @attempts[from..to].list() }
}

// The first attempts between these positions that reach a step.
pub fn Record.first_reaching(self, step: Size, from: Size, to: Size, most: Size) -> Record {
  require step < @trick.steps.size and from <= to <= @attempts.size
  spec all = @attempts[from..to].filter(attempt => attempt.reaches(step))
  claim result.trick == @trick and result.attempts == all[..min(all.size, most)]

  var found = List<Attempt>()
  for attempt in @attempts[from..to] {
    if found.size == most { break }
    if attempt.reaches(step) { found.push(attempt) }
  }

  Record { trick: @trick, attempts: found }
}

pub fn Record.score(self) -> Score {
  claim result.made == @attempts.size
  claim result.landed == @attempts.count(attempt => attempt.is_landed())

  score_of(@attempts)
}

// A score for each run of this many attempts, oldest first. The last may have fewer.
pub fn Record.scores_by(self, count: Size) -> List<Score> {
  require count > 0
  claim result.sum(score => score.made) == @attempts.size
  claim result.sum(score => score.landed) == @attempts.count(attempt => attempt.is_landed())

  var scores = List<Score>()
  for chunk in @attempts.chunks(count) {
    invariant scores.sum(score => score.made) + _rest.remaining().flat_map(later => later).size
      == @attempts.size
    invariant scores.sum(score => score.landed)
        + _rest.remaining().flat_map(later => later).count(attempt => attempt.is_landed())
      == @attempts.count(attempt => attempt.is_landed())

    scores.push(score_of(chunk))
  }

  scores
}

fn score_of(attempts: [Attempt]) -> Score {
  Score { landed: attempts.count(attempt => attempt.is_landed()), made: attempts.size }
}

// This rounds down, so that 100% means that none failed.
pub fn Score.percent(self) -> Int? {
  claim (result is none) == (@made == 0)
  claim if result is some(percent) { percent * @made <= 100 * @landed < (percent + 1) * @made }

  if @made == 0 { none } else { 100 * @landed / @made }
}

spec fn is_streak(attempts: [Attempt], start: Int, end: Int) -> Bool {
  0 <= start <= end <= attempts.size and every at in start..end { attempts[at].is_landed() }
}

pub fn Record.best_streak(self) -> Int {
  claim any end in 0..=@attempts.size { result <= end and is_streak(@attempts, end - result, end) }
  claim every end in 0..=@attempts.size {
    every start in 0..end {
      if is_streak(@attempts, start, end) { end - start <= result }
    }
  }

  var best = 0, streak = 0
  for done, attempt in @attempts {
    invariant 0 <= streak <= done and streak <= best and is_streak(@attempts, done - streak, done)
    invariant streak == done or not @attempts[done - streak - 1].is_landed()

    streak = if attempt.is_landed() { streak + 1 } else { 0 }
    best = max(best, streak)
  }

  best
}

// How many attempts a step was at fault in.
pub fn Record.cost(self, step: Size) -> Size {
  require step < @trick.steps.size
  claim never panics
  claim result
    == @attempts.count(attempt => attempt.verdict(step) is :early(_) | :late(_) | :missed)

  // A link can't cost an attempt that landed.
  claim result <= @attempts.count(attempt => not attempt.is_landed())

  @attempts.count(attempt => attempt.verdict(step).is_fault())
}

// How many attempts would have landed but for this step.
pub fn Record.sole_cost(self, step: Size) -> Size {
  claim if step < @trick.steps.size {
    result == @attempts.count(attempt => is_only_fault(attempt, step))
  }

  prove every attempt in @attempts {
    if step < @trick.steps.size { (attempt.faults() == [step]) == is_only_fault(attempt, step) }
  }

  @attempts.count(attempt => attempt.faults() == [step])
}

spec fn is_only_fault(attempt: Attempt, step: Size) -> Bool {
  opaque

  every at in 0..attempt.times.size { attempt.verdict(at).is_fault() == (at == step) }
}

// How far each of a step's inputs was from the middle of its window, oldest first.
pub fn Record.offsets(self, step: Size) -> List<Fine> {
  require step < @trick.steps.size
  claim result.map(offset => some(offset))
    == @attempts.map(attempt => attempt.offset(step)).filter(offset => offset is not none)

  @attempts.filter_map(attempt => attempt.offset(step))
}

pub fn Record.timing(self, step: Size) -> Timing? {
  require 0 < step < @trick.steps.size
  claim @trick.steps[step].link is some(link) and result == analyze(@offsets(step), link.window)

  // The misses that are explained are the inputs that were judged early or late. The rest of the
  // link's cost is the times that it never came.
  claim if result is some(found) {
    found.lost_to_bias + found.lost_to_scatter == times_outside(@attempts, step)
  }

  window = @trick.window_of(step)
  plotted = @offsets(step)
  proof plots_agree_with_verdicts(@attempts, step, window)
  analyze(plotted, window)
}

spec fn times_outside(attempts: [Attempt], step: Size) -> Int {
  attempts.count(attempt => attempt.verdict(step) is :early(_) | :late(_))
}

proof fn plots_agree_with_verdicts(attempts: [Attempt], step: Size, window: FrameWindow) {
  require every attempt in attempts {
    step < attempt.times.size and attempt.plan.roles[step] is :timed(link) and link.window == window
  }

  claim misses_without(0, attempts.filter_map(attempt => attempt.offset(step)), window)
    == times_outside(attempts, step)

  if attempts.size > 0 {
    plots_agree_with_verdicts(attempts[..attempts.size - 1], step, window)
  }
}

pub fn Record.tally(self, step: Size) -> Tally {
  require step < @trick.steps.size
  claim result.made == @attempts.size and result.failed == @cost(step)
  claim result.failed_alone == @sole_cost(step)

  Tally { made: @attempts.size, failed: @cost(step), failed_alone: @sole_cost(step) }
}

// While every link goes by the same five or more attempts, the weakest is the one that costs most.
pub proof fn the_same_attempts_are_ranked_by_cost(record: Record, tallies: [Tally]) {
  require record.attempts.size >= 5 and tallies.size == record.trick.steps.size
  require every step, tally in tallies { tally == record.tally(step) }

  claim if weakest(tallies) is some(worst) {
    every step in 0..tallies.size {
      (record.cost(step), record.sole_cost(step), worst)
        <= (record.cost(worst), record.sole_cost(worst), step)
    }
  }

  // Nobody who has failed an attempt is told that there's no weak link.
  claim (weakest(tallies) is none) == every attempt in record.attempts { attempt.is_landed() }

  prove every attempt in record.attempts {
    if attempt.faults().first() is some(step) { step < tallies.size and record.cost(step) > 0 }
  }
}
