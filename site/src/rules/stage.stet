// The stages of a drill, and the plan that each one asks for.
import json { Json }
import ./frames { FrameWindow }
import ./plan { Plan, Role, is_real, real, true_role }
import ./trick { Link, Trick, last_use_of_key }

pub const most_slack = 6

// How many frames are added to each side of a window.
pub type Slack = Int where 0 <= it <= most_slack

// The link is practiced alone, then with the steps that lead up to it, and then in the whole trick.
// Only the first kind of stage can have a widened window.
pub type Stage = alone(Slack) | lead_in | whole | passed
Stage is Json

// Whether a slowed attempt counts for nothing here, since its window wouldn't be the true one.
pub fn Stage.needs_full_speed(self) -> Bool { self is :alone(0) | :lead_in | :whole }

// A window never opens before its reference input.
pub fn widened(window: FrameWindow, slack: Slack) -> FrameWindow {
  claim result.earliest == max(window.earliest - slack, 0)
    and result.latest == window.latest + slack

  FrameWindow { earliest: max(window.earliest - slack, 0), latest: window.latest + slack }
}

// `step` is the one whose link is being drilled.
pub fn plan_for(trick: Trick, step: Size, stage: Stage) -> Plan {
  require 0 < step < trick.steps.size
  claim result.rate == trick.rate and result.roles.size == trick.steps.size
  claim can_be_played(result, trick)

  // Every stage has the link that's being drilled.
  claim result.link(step) is not none

  // Practice with a widened window can never pass for the real trick.
  claim if stage is :alone(slack) and slack > 0 { not is_real(result, trick) }

  // Alone, the link keeps its reference and gains just its slack, and nothing else is timed.
  claim if stage is :alone(slack) and trick.steps[step].link is some(link) {
    result.link(step) == Link { ..link, window: widened(link.window, slack) }
      and every at in 0..trick.steps.size { at == step or result.link(at) is none }
  }

  // Only its two ends come along, and the press of one that's a release.
  claim if stage is :alone(_) and trick.steps[step].link is some(link) {
    every at in 0..trick.steps.size {
      result.includes(at)
        == (at == step
          or at == link.reference
          or is_released_by(trick, at, step)
          or is_released_by(trick, at, link.reference))
    }
  }

  // Once anything is joined back on, every window that's judged is the true one.
  claim if stage is not :alone(_) {
    every at in 0..trick.steps.size {
      result.link(at) is none or result.link(at) == trick.steps[at].link
    }
  }

  claim if stage == :lead_in {
    every at in 0..trick.steps.size { result.includes(at) == (at <= step) }
      and every at in 0..=step { result.link(at) == trick.steps[at].link }
  }

  claim if stage is :whole | :passed { is_real(result, trick) }

  match stage {
    :alone(slack) => alone(trick, step, slack)
    :lead_in => up_to(trick, step)
    :whole | :passed => real(trick)
  }
}

// Whether the second of these steps lets go of the key that the first presses.
pub spec fn is_released_by(trick: Trick, press: Size, release: Size) -> Bool {
  code = trick.steps[release].key.code
  press < release
    and trick.steps[release].edge == :release
    and trick.steps[press].edge == :press
    and trick.steps[press].key.code == code
    and every between in press + 1..release { trick.steps[between].key.code != code }
}

// It asks for no release without the press before it.
pub spec fn can_be_played(plan: Plan, trick: Trick) -> Bool {
  plan.roles.size == trick.steps.size and every at in 0..trick.steps.size {
    if plan.includes(at) and trick.steps[at].edge == :release {
      any press in 0..at { plan.includes(press) and is_released_by(trick, press, at) }
    }
  }
}

// Just the step and its reference, with the press that either one needs if it's a release.
fn alone(trick: Trick, step: Size, slack: Slack) -> Plan {
  link = trick.steps[step].link else panic("only the first step has no link")
  var roles = List.filled(trick.steps.size, Role.left_out)
  for end in [link.reference, step] {
    if press_for(trick, end) is some(press) { roles[press] = :untimed }
  }

  roles[link.reference] = :untimed
  roles[step] = :timed(Link { ..link, window: widened(link.window, slack) })
  Plan { rate: trick.rate, roles }
}

pub fn press_for(trick: Trick, step: Size) -> Size? {
  claim match result {
    some(press) => is_released_by(trick, press, step)
    none => trick.steps[step].edge == :press
  }

  if trick.steps[step].edge == :release { last_use_of_key(trick.steps, step) } else { none }
}

fn up_to(trick: Trick, last: Size) -> Plan {
  roles = List.filled_by(trick.steps.size, at => if at <= last {
    true_role(trick.steps[at].link)
  } else {
    Role.left_out
  })

  Plan { rate: trick.rate, roles }
}

// The second step has nothing before it but its reference, and the last step's lead-in is the whole
// trick. Neither needs a stage for it.
pub fn has_lead_in(trick: Trick, step: Size) -> Bool {
  claim if 0 < step < trick.steps.size { result == (step != 1 and step != trick.steps.size - 1) }

  1 < step < trick.steps.size - 1
}
