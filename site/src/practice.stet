// The keys that are down and the attempt that's under way.
import ./drills
import ./history
import ./library
import ./rules/attempt { Attempt, blank }
import ./rules/false_start { is_false_start }
import ./rules/frames { Fine, Micros, Speed, from_milliseconds, to_fine }
import ./rules/keys { Stroke, Keys }
import ./rules/session { Session }
import ./rules/stage { Stage }
import ./sound

// How the latest attempt ended.
pub type Outcome = judged(Attempt) | new_stage(Attempt, Stage) | false_start | interrupted

pub var held = Keys()
pub var outcome: Outcome? = none
var current = Session()
var now: Micros = 0

pub live asked = library.entry.plan()
pub live is_running = @current.run is not none

// The attempt for the track to show. A finished one stays for as long as the plan is the same.
pub live shown: Attempt = @current.run?.attempt else match @outcome {
  some(:judged(attempt) | :new_stage(attempt, _)) if attempt.plan == @asked => attempt
  else => blank(@asked)
}

pub live playhead: Fine? =
  @current.run.map(run => to_fine(@now - run.began, run.attempt.plan.pace()))

// Strokes are timed by their events' own stamps, so a slow redraw doesn't make one late.
pub fn key_down(code: Str, time_stamp: F64, is_repeat: Bool = false) {
  hear(@held.down(code, from_milliseconds(time_stamp), is_repeat) else return)
}

pub fn key_up(code: Str, time_stamp: F64) {
  hear(@held.up(code, from_milliseconds(time_stamp)) else return)
}

fn hear(stroke: Stroke) {
  @now = max(@now, stroke.at)
  if @current.end_before(stroke) is some(attempt) { finish(attempt) }
  times_before = @current.run?.attempt.times
  completed = @current.hear(stroke, library.trick, @asked)
  if completed is not none or @current.run?.attempt.times != times_before {
    sound.tick(stroke.edge)
  }

  if completed is some(attempt) { finish(attempt) }
}

fn finish(attempt: Attempt) {
  if is_false_start(attempt, library.trick) {
    @outcome = :false_start
    return
  }

  if attempt.is_landed() { sound.chime() }
  history.add(attempt)
  @outcome = match drills.count(attempt) {
    some(stage) => :new_stage(attempt, stage)
    none => :judged(attempt)
  }
}

// Drops the attempt without counting it, and forgets which keys are down.
pub fn interrupt() {
  // An attempt that's over does count, though its verdict was still waiting.
  @current.forget_presses()
  if @current.time_out(@now) is some(attempt) { finish(attempt) }

  if @is_running { @outcome = :interrupted }
  @current = Session()
  @held = Keys()
}

pub fn change_speed(speed: Speed) {
  if speed == library.entry.speed { return }
  interrupt()
  library.set_speed(speed)
}

// Another tab can change the trick too, so this watches for it.
task start_afresh {
  restart on library.entry.id, library.trick, library.entry.lineup(), library.entry.drilling?.began

  @current = Session()
  @outcome = none
}

task follow_attempt {
  run while @is_running

  loop {
    frame_time = await Window.next_frame()
    @now = max(@now, from_milliseconds(frame_time))

    // Another tab can change the speed.
    if @current.run is some(run) and run.attempt.plan.speed != @asked.speed { interrupt() }
    if @current.time_out(@now) is some(attempt) { finish(attempt) }
  }
}

// Keys that go to another window are never reported, so nothing after this could be judged fairly.
task notice_leaving {
  loop {
    await Window.wait_for(["blur", "visibilitychange"])
    interrupt()
  }
}

// A dialog or an open menu has its own use for the keys.
const covers = "dialog, [role=menu], [role=listbox]"

pub fn is_covered() -> Bool { not Window.find(covers, "").is_empty() }

task notice_cover {
  run while @is_running

  while not is_covered() { await Window.wait_for_match(covers) }
  interrupt()
}
