import ./frames { FrameWindow }
import ./helpers { ledge, played }
import ./plan { Role }
import ./trick { Link }

fn verdicts(attempt: Attempt) -> List<Verdict> {
  List.filled_by(attempt.times.size, at => attempt.verdict(at))
}

test "both ends of a window are inside it" {
  expect ledge([0, 26, 35, 55, 74]).is_landed()
  expect ledge([0, 34, 49, 65, 88]).is_landed()
}

test "an input outside its window is early or late by whole frames" {
  attempt = ledge([0, 25, 37, 59, 80])
  expect verdicts(attempt) == [:hit, :early(1), :hit, :late(3), :hit]
  expect attempt.faults() == [1, 3] and not attempt.is_landed()
}

test "a late jump isn't blamed again on the inputs that follow it" {
  expect verdicts(ledge([0, 40, 52, 70, 91])) == [:hit, :late(6), :hit, :hit, :hit]
}

test "an input is timed from its reference, which needn't be the one before it" {
  attempt = ledge([0, 30, 50, 60, 81])
  expect verdicts(attempt) == [:hit, :hit, :late(5), :hit, :hit]
  expect attempt.frame(3) == 30
}

test "an input that comes before its reference is early" {
  expect ledge([0, 30, 42, 28, 49]).verdict(3) == :early(31)
}

test "an input that never comes is blamed, and the one that's timed from it isn't" {
  expect verdicts(ledge([0, 30, 42, none, 81])) == [:hit, :hit, :hit, :missed, :unjudged]
}

test "stopping after a mistake adds no more faults" {
  expect ledge([0, 40, none, none, none]).faults() == [1]
}

fn after_first(earliest: Int, latest: Int) -> Role {
  :timed(Link { reference: 0, window: FrameWindow { earliest, latest } })
}

test "a mistake is blamed once, though an input that's due after it is listed before it" {
  asked = Plan { rate: 60, roles: [:untimed, after_first(58, 62), after_first(10, 12)] }
  expect verdicts(played(asked, [0, none, 20])) == [:hit, :unjudged, :late(8)]
  expect verdicts(played(asked, [0, none, none])) == [:hit, :unjudged, :missed]
  expect verdicts(played(asked, [0, 5, none])) == [:hit, :early(53), :unjudged]
  expect verdicts(played(asked, [0, 70, none])) == [:hit, :late(8), :missed]
}

test "an offset is measured from the middle of the window" {
  attempt = ledge([0, 27, 42, 60, none])
  expect (attempt.offset(1), attempt.offset(2), attempt.offset(4)) == (-3000, 3000, none)
}

type Slip = Int where -6 <= it <= 6

test "an attempt fails just when some step is to blame" (a: Slip?, b: Slip?, c: Slip?, d: Slip?) {
  attempt = ledge([
    0,
    a.map(by => 30 + by),
    b.map(by => 42 + by),
    c.map(by => 60 + by),
    d.map(by => 81 + by),
  ])
  expect attempt.is_landed() == attempt.faults().is_empty()
}
