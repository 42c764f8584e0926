// Works out when each step of an attempt is due. The cues are drawn from this, and since they move
// with the inputs that they're timed from, they always show what will be judged.
import ./attempt { Attempt }
import ./frames { Fine, FrameWindow, to_fine, to_micros }
import ./plan { real }
import ./trick { Trick, last_use_of_key }

// A window, with the step that it's counted from and the time at which that came or is due.
pub data Target { reference: Size, from: Fine, window: FrameWindow }

// Times count from the attempt's start.
pub data Cue { key step: Size, due: Fine, target: Target?, came: Fine? }

pub fn Cue.time(self) -> Fine { @came else @due }

// A cue has the window that will be judged, and counts it from where its reference really came.
pub spec fn is_true_to(cue: Cue, attempt: Attempt) -> Bool {
  cue.step < attempt.times.size
    and attempt.plan.includes(cue.step)
    and cue.came == fine_time(attempt, cue.step)
    and match (cue.target, attempt.plan.link(cue.step)) {
      (some(target), some(link)) => target.reference == link.reference
        and target.window == link.window
        and (fine_time(attempt, link.reference) is not some(began) or target.from == began)
      (none, none) => cue.due >= 0
      else => false
    }
}

spec fn teaches_the_trick(cue: Cue, trick: Trick) -> Bool {
  cue.step < trick.steps.size
    and if cue.target is some(target) and trick.steps[cue.step].link is some(link) {
      link.window.earliest * 1000 <= cue.due - target.from <= link.window.latest * 1000
        and cue.due == target.from + link.window.middle()
    }
}

spec fn fine_time(attempt: Attempt, step: Size) -> Fine? {
  to_fine(try attempt.times[step], attempt.plan.pace())
}

// There's a cue for each step that the attempt's plan includes.
pub fn cues(trick: Trick, attempt: Attempt) -> List<Cue> {
  claim every step in 0..min(trick.steps.size, attempt.times.size) {
    if attempt.plan.includes(step) {
      any cue in result { cue.step == step }
    }
  }

  claim every cue in result { is_true_to(cue, attempt) }

  // Whatever is being practiced, an input that's made right on its cue would do for the real trick.
  claim every cue in result { teaches_the_trick(cue, trick) }

  opener = attempt.plan.opener() else return []
  var found = List<Cue>()
  for step in 0..trick.steps.size {
    if not attempt.plan.includes(step) { continue }
    target = attempt.plan.link(step).map(link => Target {
      reference: link.reference,
      from: cue_for(found, link.reference).time(),
      window: link.window,
    })

    // A widened window may be lopsided, so its own middle isn't the place to aim.
    due = target.map(it => it.from + trick.window_of(step).middle())
      else untimed_due(trick, opener, step)
    came = attempt.times[step].map(time => to_fine(time, attempt.plan.pace()))
    found.push(Cue { step, due, target, came })
  }

  found
}

// At any speed, the cues and the verdicts agree. An input is a hit if it's made when the line is
// inside its box, and isn't if the line is outside. They're drawn to a thousandth of a frame.
pub proof fn the_line_agrees_with_the_verdict(
  trick: Trick,
  before: Attempt,
  after: Attempt,
  cue: Cue,
) {
  require cues(trick, before).has(cue) and after.plan == before.plan

  claim if cue.target is some(target)
      and before.times[target.reference] is some(began)
      and after.times[target.reference] == began
      and after.times[cue.step] is some(made) {
    line = to_fine(made, before.plan.pace()) - target.from
    is_hit = after.verdict(cue.step) == :hit
    (if target.window.opens() < line < target.window.closes() { is_hit })
      and (if line < target.window.opens() or line > target.window.closes() { not is_hit })
  }
}

// An input that's made when its cue is due is a hit at any speed, in the true window or a widened
// one. Its reference has either come, or is made on its own cue too, as it is by "Show me".
pub proof fn an_input_on_its_cue_is_a_hit(trick: Trick, before: Attempt, after: Attempt, cue: Cue) {
  require cues(trick, before).has(cue) and after.plan == before.plan

  claim if cue.target is some(target)
      and trick.steps[cue.step].link is some(link)
      and target.window.earliest <= link.window.earliest
      and link.window.latest <= target.window.latest
      and after.times[target.reference] is some(began)
      and began == (before.times[target.reference] else to_micros(target.from, before.plan.pace()))
      and after.times[cue.step] == to_micros(cue.due, before.plan.pace()) {
    after.verdict(cue.step) == :hit
  }
}

fn cue_for(among: [Cue], step: Size) -> Cue {
  among.first_where(cue => cue.step == step) else panic("a plan includes every reference")
}

// A step with no window is cued as long after the first as it would be in the whole trick.
fn untimed_due(trick: Trick, opener: Size, step: Size) -> Fine {
  if step == opener { return 0 }
  whole = real(trick)
  max(Int(whole.due(step) - whole.due(opener)), 0)
}

// The step before this one on its key, if this one is due no later than that. The windows may still
// allow both, but their cues can't be followed.
pub fn clash_with(trick: Trick, step: Size) -> Size? {
  require step < trick.steps.size
  spec code = trick.steps[step].key.code
  claim result is not some(before) or before < step
  claim every before in 0..step {
    (result == before)
      == (trick.steps[before].key.code == code
        and real(trick).due(step) <= real(trick).due(before)
        and every between in before + 1..step { trick.steps[between].key.code != code })
  }

  before = try last_use_of_key(trick.steps, step)
  whole = real(trick)
  if whole.due(step) <= whole.due(before) { before } else { none }
}
