import ./helpers { ledge, played }
import ./plan { Plan, real }
import ./samples { ledge_skip }

const clean = ledge([0, 30, 42, 60, 81])
const late_jump = ledge([0, 40, 52, 70, 91])
const late_dash = ledge([0, 30, 42, 64, 85])
const bad_dash_and_kick = ledge([0, 30, 42, 64, 70])

// Five clean attempts come first, since a link needs that many.
fn weakest_after(attempts: List<Attempt>) -> Size? {
  record = Record(ledge_skip, List.filled(5, clean) + attempts)
  weakest([0, 1, 2, 3, 4].map(step => record.tally(step)))
}

test "an attempt with a wider window isn't counted, even if it would have landed anyway" {
  var wider = real(ledge_skip)
  if edit wider.roles[3] is :timed(link) { link.window.latest += 4 }
  log = [clean, played(wider, [0, 30, 42, 60, 81]), late_dash, played(wider, [0, 30, 42, 70, 91])]
  expect Record(ledge_skip, log).score() == Score { landed: 1, made: 2 }
}

test "a slowed attempt isn't counted, whether it landed or not" {
  slowed = Plan { ..real(ledge_skip), speed: :half }
  log = [played(slowed, [0, 60, 84, 120, 162]), late_dash, played(slowed, [0, 30, 42, 60, 81])]
  expect log.map(attempt => attempt.is_landed()) == [true, false, false]
  expect Record(ledge_skip, log).attempts == [late_dash]
}

test "attempts from before a window was edited aren't counted" {
  var edited = copy ledge_skip
  if edit edited.steps[3].link is some(link) { link.window.earliest += 1 }
  expect Record(edited, [clean, clean]).score().percent() is none
}

test "a percentage rounds down" {
  expect Score { landed: 2, made: 3 }.percent() == 66
  expect Score { landed: 999, made: 1000 }.percent() == 99
}

test "streaks, runs and the latest attempts follow the order of play" {
  record = Record(ledge_skip, [clean, clean, clean, late_dash, clean, late_jump, clean])
  expect record.best_streak() == 3
  expect record.latest(2).score() == Score { landed: 1, made: 2 }
  expect record.latest(99).score() == Score { landed: 5, made: 7 }
  expect record.scores_by(3).map(score => (score.landed, score.made)) == [(3, 3), (1, 3), (1, 1)]
}

test "the weakest link is the one that's at fault most often, and not the first to fail" {
  record = Record(ledge_skip, [late_jump, late_dash, bad_dash_and_kick, clean])
  expect [1, 2, 3, 4].map(step => record.cost(step)) == [1, 0, 2, 1]
  expect weakest_after(record.attempts) == 3 and record.sole_cost(3) == 1
}

test "a tie goes to the link that fails by itself, and then to the earlier" {
  bad_jump_and_cut = ledge([0, 40, 70, 70, 91])
  expect weakest_after([bad_jump_and_cut, late_dash]) == 3
  expect weakest_after([late_dash, late_jump]) == 1
}

test "there's no weakest link until something fails" {
  expect weakest_after([]) is none
  expect weakest_after([clean]) is none
}
