import ./helpers { a_then, after, ledge, played, press, release }
import ./samples { ledge_skip, slide_cancel }
import ./stage { plan_for }
import ./trick { Link }

fn due_times(attempt: Attempt) -> List<Fine> { cues(ledge_skip, attempt).map(cue => cue.due) }

test "before an attempt, each cue is at the middle of its window" {
  expect due_times(ledge([none, none, none, none, none])) == [0, 30_000, 42_000, 60_000, 81_000]
}

test "a late input moves every cue that depends on it" {
  expect due_times(ledge([0, 36, none, none, none])) == [0, 30_000, 48_000, 66_000, 87_000]
}

test "a late input doesn't move a cue that's timed from another" {
  expect due_times(ledge([0, 30, 48, none, none])) == [0, 30_000, 42_000, 60_000, 81_000]
}

test "a drill's cue stays on the true window, though that can only be widened on its late side" {
  var trick = copy ledge_skip
  trick.steps[3].link = Link { reference: 1, window: FrameWindow { earliest: 1, latest: 1 } }
  attempt = played(plan_for(trick, 3, :alone(6)), [none, 0, none, none, none])
  expect cues(trick, attempt).map(cue => cue.due) == [0, 1000]
}

test "a drill's untimed steps are as far apart as they are in the whole trick" {
  attempt = played(plan_for(slide_cancel, 2, :alone(0)), [none, none, none, none])
  expect cues(slide_cancel, attempt).map(cue => cue.due) == [0, 18_000, 27_000]
}

test "an untimed step is counted from its drill's first step, and is never cued before it" {
  (frame, due) = each((60, 10_000), (12, 0))
  trick = a_then([
    press("B", after(0, 50, 50)),
    press("C", after(0, frame, frame)),
    release("B", after(2, 45, 45)),
  ])
  attempt = played(plan_for(trick, 3, :alone(0)), [none, none, none, none])
  expect cues(trick, attempt).map(cue => cue.due) == [0, due, due + 45_000]
}
