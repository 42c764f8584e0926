// A press that's late for one attempt's opening chord may really be early for the next one's.
part of run

// Two keys that are meant to go down together come in either order. So a press that comes this
// little before an attempt begins is taken as part of it.
pub const head_start: Micros = 120_000

// Whether this press came late, on a step whose window opens together with the first input. It
// may then really be half of the next attempt's chord.
pub fn Run.is_late_in_chord(self, press: Stroke, at: Size) -> Bool {
  @attempt.plan.last_frame_in_chord(at) is some(last_frame)
    and @trick.steps[at].key.code == press.code
    and @trick.steps[at].edge == :press
    and @attempt.times[at] == press.at - @began
    and whole_frames(press.at - @began, @attempt.plan.pace()) > last_frame
}

pub fn Run.may_give_up(self, press: Stroke) -> Bool {
  any at in 0..@trick.steps.size { @is_late_in_chord(press, at) }
}

// What would be left of this attempt if another began now, and took its share of these presses.
pub fn Run.without(self, presses: [Stroke], now: Micros) -> Run {
  claim result.trick == @trick and result.began == @began and result.attempt.plan == @attempt.plan
  claim every at in 0..@trick.steps.size {
    is_given_up = any press in presses {
      now - press.at <= 120_000 and @is_late_in_chord(press, at)
    }

    result.attempt.times[at] == if is_given_up { none } else { @attempt.times[at] }
  }

  times = List.filled_by(@trick.steps.size, at => {
    is_taken = presses.any(press => now - press.at <= head_start and @is_late_in_chord(press, at))
    if is_taken { none } else { @attempt.times[at] }
  })

  Run { ..self, attempt: Attempt { plan: @attempt.plan, times } }
}
