// Plays a perfect attempt at the current plan, to watch and to hear. Nothing is recorded.
import ./library
import ./practice
import ./rules/attempt { Attempt, blank }
import ./rules/frames { Fine, Micros, from_milliseconds, to_fine, to_micros }
import ./rules/timeline
import ./sound

const run_up: Micros = 600_000
const run_out: Micros = 700_000

// Ticks are scheduled this far ahead, so that they don't depend on when the screen is drawn.
const look_ahead: Micros = 80_000

pub var is_playing = false
var elapsed: Micros = 0

// When each step is due, or none if the plan leaves it out.
live due_times: List<Micros?> = {
  cues = timeline.cues(library.trick, blank(practice.asked))
  List.filled_by(
    library.trick.steps.size,
    step => cues
      .first_where(cue => cue.step == step)
      .map(cue => to_micros(cue.due, practice.asked.pace())),
  )
}

pub live playhead: Fine = to_fine(@elapsed, practice.asked.pace())

pub live shown = Attempt {
  plan: practice.asked,
  times: @due_times.map(due => if due is some(time) and time <= @elapsed {
    some(time)
  } else {
    none
  }),
}

pub fn toggle() { (@is_playing, @elapsed) = (not @is_playing, -run_up) }

task play {
  run while @is_playing

  began = from_milliseconds(await Window.next_frame()) + run_up
  end = (@due_times.filter_map(due => due).max() else 0) + run_out
  var heard_until = -run_up
  while @elapsed < end {
    @elapsed = from_milliseconds(await Window.next_frame()) - began
    schedule_ticks(heard_until, @elapsed + look_ahead)
    heard_until = @elapsed + look_ahead
  }

  @is_playing = false
}

fn schedule_ticks(from: Micros, to: Micros) {
  for step, due in @due_times {
    if due is some(time) and from <= time < to {
      sound.tick(library.trick.steps[step].edge, in_seconds: F64(time - @elapsed) / 1_000_000.0)
    }
  }
}

// A real attempt takes over at once, as does a change of trick, stage or speed.
task give_way {
  restart on practice.is_running, practice.asked, library.entry.id

  @is_playing = false
}
