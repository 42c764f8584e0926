// The words for the rules' values.
import ./rules/attempt { Verdict }
import ./rules/frames { Fine, FrameWindow, Rate }
import ./rules/stage { Stage }
import ./rules/timing { is_negligible }
import ./rules/trick { Link, Step, Trick }

pub fn rate(fps: Rate) -> Text {
  digits = "{fps}"
  "{digits.strip_suffix(".00") else digits.strip_suffix("0") else digits} fps"
}

pub fn window(frames: FrameWindow) -> Text {
  if frames.width() == 1 { "{frames.earliest}" } else { "{frames.earliest}–{frames.latest}" }
}

// Such as "press X".
pub fn action_of(step: Step) -> Text { "{step.edge.name} {step.key.name}" }

pub fn short_verdict(verdict: Verdict) -> Text {
  match verdict {
    :hit => "hit"
    :early(frames) => "{frames} early"
    :late(frames) => "{frames} late"
    :missed => "missed"
    :unjudged => "–"
  }
}

pub fn fault(step: Step, verdict: Verdict) -> Text {
  match verdict {
    :early(frames) => "{step.label} was {frames.with_noun("frame", "frames")} early"
    :late(frames) => "{step.label} was {frames.with_noun("frame", "frames")} late"
    else => "{step.label} never came"
  }
}

// The class that gives a verdict its color.
pub fn tone(verdict: Verdict) -> Literal {
  match verdict {
    :hit => "hit"
    :early(_) => "early"
    :late(_) => "late"
    :missed => "missed"
    :unjudged => "unjudged"
  }
}

// Such as "29–31 after Jump".
pub fn link(trick: Trick, tie: Link) -> Text {
  "{window(tie.window)} after {trick.steps[tie.reference].label}"
}

pub fn stage(current: Stage) -> Text {
  match current {
    :alone(0) => "True window"
    :alone(slack) => "{slack.with_noun("frame", "frames")} of slack"
    :lead_in => "With its lead-in"
    :whole | :passed => "Whole trick"
  }
}

// A distance in frames, to one decimal place.
pub fn tenths(distance: Fine) -> Text {
  rounded = (distance.abs() + 50) / 100
  "{rounded / 10}.{rounded % 10}"
}

pub fn bias(amount: Fine) -> Text {
  if is_negligible(amount) { return "none" }
  "{tenths(amount)} {if amount < 0 { "early" } else { "late" }}"
}

// A bias of under half a frame isn't worth a color.
pub fn bias_tone(amount: Fine) -> Literal {
  if amount <= -500 { "early" } else if amount >= 500 { "late" } else { "unjudged" }
}

expect [rate(60), rate(59.94), rate(60.1)] == ["60 fps", "59.94 fps", "60.1 fps"]
expect [bias(-1950), bias(40), bias(260)] == ["2.0 early", "none", "0.3 late"]
expect [-50, -49, 49, 50].map(amount => bias(amount)) == ["0.1 early", "none", "none", "0.1 late"]
