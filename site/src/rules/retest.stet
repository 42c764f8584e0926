// Tells whether a drill worked, by comparing its link's attempts before it with a retest after it.
// A trick's drills are always listed in the order in which they began.
import ./attempt { Attempt }
import ./frames { Fine }
import ./fresh_start { Span, own_attempts, own_from }
import ./record { Record }
import ./timing { Timing, fewest_inputs }

pub const retest_size = 20

// How a link did in some attempts that reached it.
pub data Figures { made: Size, failed: Size, offsets: List<Fine>, timing: Timing? }

// The last three are the verdicts on a complete retest.
pub type Standing = under_way | cut_short | too_few | better | no_clear_gain

pub data Comparison { before: Figures, after: Figures, standing: Standing }

// Whether this is one of the drills, was passed, and falls among the record's attempts.
fn is_passed(at: Size, drills: [Span], record: Record) -> Bool {
  at < drills.size
    and 0 < drills[at].step < record.trick.steps.size
    and drills[at].passed is not none
    and drills.all(drill => (drill.passed else drill.began) <= record.attempts.size)
}

spec fn reaching(step: Size, attempts: [Attempt]) -> [Attempt] {
  attempts.filter(attempt => attempt.reaches(step))
}

// The attempts that the link's figures went by when the drill began, less any that didn't reach it.
fn before(at: Size, drills: [Span], record: Record) -> Record {
  require is_passed(at, drills, record)
  spec drill = drills[at]
  claim result.trick == record.trick
  claim result.attempts == reaching(
    drill.step,
    record.attempts[own_from(drill.step, drills[..at], drill.began)..drill.began],
  )

  own = own_attempts(drills[at].step, drills[..at], record, drills[at].began)
  own.first_reaching(drills[at].step, 0, own.attempts.size, most: own.attempts.size)
}

// How many attempts had been made when the link's next drill began, if one has.
fn next_start(at: Size, drills: [Span]) -> Size? {
  require at < drills.size
  claim match result {
    none => every later in at + 1..drills.size { drills[later].step != drills[at].step }
    some(began) => any next in at + 1..drills.size {
      drills[next].step == drills[at].step
        and drills[next].began == began
        and every between in at + 1..next { drills[between].step != drills[at].step }
    }
  }

  drills[at + 1..].first_where(drill => drill.step == drills[at].step)?.began
}

// The first 20 attempts that reach the link, from the pass until the link's next drill.
fn retest(at: Size, drills: [Span], record: Record) -> Record {
  require is_passed(at, drills, record)
  claim result.trick == record.trick
  claim if drills[at].passed is some(from) {
    all = reaching(
      drills[at].step,
      record.attempts[from..max(from, next_start(at, drills) else record.attempts.size)],
    )
    result.attempts == all[..min(all.size, 20)]
  }

  passed = drills[at].passed else panic("only a passed drill has a retest")

  // Another tab can begin the next drill just before this one's pass, which leaves no retest.
  end = max(passed, next_start(at, drills) else record.attempts.size)
  record.first_reaching(drills[at].step, passed, end, most: retest_size)
}

fn figures(step: Size, record: Record) -> Figures {
  require 0 < step < record.trick.steps.size
  claim result.made == record.attempts.size and result.failed == record.cost(step)
  claim result.offsets == record.offsets(step) and result.timing == record.timing(step)

  Figures {
    made: record.attempts.size,
    failed: record.cost(step),
    offsets: record.offsets(step),
    timing: record.timing(step),
  }
}

fn standing(before: Figures, after: Figures, is_drilled_again: Bool) -> Standing {
  spec is_complete = after.made >= 20
  spec has_halved =
    before.failed > 0 and 2 * after.failed * before.made <= before.failed * after.made
  claim (result == :under_way) == (not is_complete and not is_drilled_again)
  claim (result == :cut_short) == (not is_complete and is_drilled_again)
  claim (result == :too_few) == (is_complete and before.made < 5)
  claim (result == :better) == (is_complete and before.made >= 5 and has_halved)

  // Nobody is told that she's better who fails as often as she did.
  claim if result == :better { after.failed * before.made < before.failed * after.made }

  if after.made < retest_size {
    return if is_drilled_again { :cut_short } else { :under_way }
  }

  if before.made < fewest_inputs { return :too_few }
  if before.failed == 0 { return :no_clear_gain }
  if 2 * after.failed * before.made <= before.failed * after.made {
    :better
  } else {
    :no_clear_gain
  }
}

pub fn compare(at: Size, drills: [Span], record: Record) -> Comparison {
  require is_passed(at, drills, record)
  claim result.before == figures(drills[at].step, before(at, drills, record))
  claim result.after == figures(drills[at].step, retest(at, drills, record))
  claim result.standing == standing(result.before, result.after, next_start(at, drills) is not none)

  then = figures(drills[at].step, before(at, drills, record))
  now = figures(drills[at].step, retest(at, drills, record))
  Comparison {
    before: then,
    after: now,
    standing: standing(then, now, next_start(at, drills) is not none),
  }
}

// Before goes only by what was played before the drill began, and after only by what was played
// since its pass. So no attempt counts as both, and none from during the drill counts as either.
pub proof fn a_drill_parts_before_from_after(at: Size, drills: [Span], one: Record, other: Record) {
  require is_passed(at, drills, one) and is_passed(at, drills, other) and one.trick == other.trick

  spec began = drills[at].began
  spec passed = drills[at].passed else began
  claim began <= passed
  claim if one.attempts[..began] == other.attempts[..began] {
    before(at, drills, one) == before(at, drills, other)
  }

  claim if one.attempts[passed..] == other.attempts[passed..] {
    retest(at, drills, one) == retest(at, drills, other)
  }
}

// Whatever is played or drilled next, a result that's complete or cut short stays as it is. That
// includes passing a later drill that had only been begun.
pub proof fn later_play_changes_no_settled_result(
  at: Size,
  drills: [Span],
  record: Record,
  later_drills: [Span],
  later: Record,
) {
  require is_passed(at, drills, record) and is_passed(at, later_drills, later)
  require later.trick == record.trick and later.attempts.size >= record.attempts.size
  require later.attempts[..record.attempts.size] == record.attempts
  require later_drills.size >= drills.size and later_drills[..at + 1] == drills[..at + 1]
  require every order, drill in later_drills {
    if order < drills.size {
      drill.step == drills[order].step and drill.began == drills[order].began
    } else {
      drill.began >= record.attempts.size
    }
  }

  claim if compare(at, drills, record).standing != :under_way {
    compare(at, later_drills, later) == compare(at, drills, record)
  }

  // New attempts come after the cut if there's one, and otherwise after a full retest.
  (step, made) = (drills[at].step, record.attempts.size)
  passed = drills[at].passed else drills[at].began
  prove later_drills[..at] == drills[..at] and later_drills[at] == drills[at]
  prove before(at, later_drills, later) == before(at, drills, record)
  if next_start(at, drills) is some(cut) {
    prove next_start(at, later_drills) == cut
    prove retest(at, later_drills, later) == retest(at, drills, record)
  } else if retest(at, drills, record).attempts.size >= 20 {
    end = max(passed, next_start(at, later_drills) else later.attempts.size)
    prove made <= end <= later.attempts.size
    prove later.attempts[passed..end] == record.attempts[passed..] + later.attempts[made..end]
    prove reaching(step, later.attempts[passed..end])
      == reaching(step, record.attempts[passed..]) + reaching(step, later.attempts[made..end])
    prove retest(at, later_drills, later) == retest(at, drills, record)
  }
}
