// The stages of a drill, and the plan that each one asks for.
import json { Json }
import ./frames { FrameWindow }
import ./plan { Plan, Role, is_real, real, true_role }
import ./trick { Link, Trick, last_use_of_key }

pub const most_slack = 6

// How many frames are added to each side of a window.
pub type Slack = Int where 0 <= it <= most_slack

// The link is practiced alone, then with the steps that lead up to it, and then in the whole trick.
// Only the first kind of stage can have a widened window.
pub type Stage = alone(Slack) | lead_in | whole | passed
Stage is Json

// A window never opens before its reference input.
pub fn widened(window: FrameWindow, slack: Slack) -> FrameWindow {
  claim result.earliest == max(window.earliest - slack, 0)
    and result.latest == window.latest + slack

  FrameWindow { earliest: max(window.earliest - slack, 0), latest: window.latest + slack }
}

// `step` is the one whose link is being drilled.
pub fn plan_for(trick: Trick, step: Size, stage: Stage) -> Plan {
  require 0 < step < trick.steps.size

  // Practice with a widened window can never pass for the real trick.
  claim if stage is :alone(slack) and slack > 0 { not is_real(result, trick) }

  // Alone, the link keeps its reference and gains just its slack, and nothing else is timed.
  claim if stage is :alone(slack) and trick.steps[step].link is some(link) {
    result.link(step) == Link { ..link, window: widened(link.window, slack) }
      and every at in 0..trick.steps.size { at == step or result.link(at) is none }
  }

  // Once anything is joined back on, every window that's judged is the true one.
  claim if stage is not :alone(_) {
    every at in 0..trick.steps.size {
      result.link(at) is none or result.link(at) == trick.steps[at].link
    }
  }

  claim if stage == :lead_in {
    every at in 0..trick.steps.size { result.includes(at) == (at <= step) }
  }

  claim if stage is :whole | :passed { is_real(result, trick) }

  match stage {
    :alone(slack) => alone(trick, step, slack)
    :lead_in => up_to(trick, step)
    :whole | :passed => real(trick)
  }
}

// Just the step and its reference, with the press that either one needs if it's a release.
fn alone(trick: Trick, step: Size, slack: Slack) -> Plan {
  link = trick.steps[step].link else panic("only the first step has no link")
  var roles = List.filled(trick.steps.size, Role.left_out)
  for end in [link.reference, step] {
    if press_for(trick, end) is some(press) { roles[press] = :untimed }
  }

  roles[link.reference] = :untimed
  roles[step] = :timed(Link { ..link, window: widened(link.window, slack) })
  Plan { rate: trick.rate, roles }
}

fn press_for(trick: Trick, step: Size) -> Size? {
  if trick.steps[step].edge == :release { last_use_of_key(trick.steps, step) } else { none }
}

fn up_to(trick: Trick, last: Size) -> Plan {
  roles = List.filled_by(trick.steps.size, at => if at <= last {
    true_role(trick.steps[at].link)
  } else {
    Role.left_out
  })

  Plan { rate: trick.rate, roles }
}

// The second step has nothing before it but its reference, and the last step's lead-in is the whole
// trick. Neither needs a stage for it.
pub fn has_lead_in(trick: Trick, step: Size) -> Bool {
  claim if 0 < step < trick.steps.size { result == (step != 1 and step != trick.steps.size - 1) }

  1 < step < trick.steps.size - 1
}
