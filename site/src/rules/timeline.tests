import ./helpers { ledge, played }
import ./samples { ledge_skip }
import ./stage { plan_for }
import ./trick { Link }

fn due_times(attempt: Attempt) -> List<Fine> { cues(ledge_skip, attempt).map(cue => cue.due) }

test "before an attempt, each cue is at the middle of its window" {
  expect due_times(ledge([none, none, none, none, none])) == [0, 30_000, 42_000, 60_000, 81_000]
}

test "a late input moves every cue that depends on it" {
  expect due_times(ledge([0, 36, none, none, none])) == [0, 30_000, 48_000, 66_000, 87_000]
}

test "a late input doesn't move a cue that's timed from another" {
  expect due_times(ledge([0, 30, 48, none, none])) == [0, 30_000, 42_000, 60_000, 81_000]
}

test "a drill's cue stays on the true window, though that can only be widened on its late side" {
  var trick = copy ledge_skip
  trick.steps[3].link = Link { reference: 1, window: FrameWindow { earliest: 1, latest: 1 } }
  attempt = played(plan_for(trick, 3, :alone(6)), [none, 0, none, none, none])
  expect cues(trick, attempt).map(cue => cue.due) == [0, 1000]
}
