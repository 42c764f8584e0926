// The words for the rules' values.
import ./rules/attempt { Verdict }
import ./rules/frames { FrameWindow, Rate }
import ./rules/trick { Step }

pub fn rate(fps: Rate) -> Text {
  digits = "{fps}"
  "{digits.strip_suffix(".00") else digits.strip_suffix("0") else digits} fps"
}

pub fn window(frames: FrameWindow) -> Text {
  if frames.width() == 1 { "{frames.earliest}" } else { "{frames.earliest}–{frames.latest}" }
}

// Such as "press X".
pub fn action_of(step: Step) -> Text { "{step.edge.name} {step.key.name}" }

pub fn short_verdict(verdict: Verdict) -> Text {
  match verdict {
    :hit => "hit"
    :early(frames) => "{frames} early"
    :late(frames) => "{frames} late"
    :missed => "missed"
    :unjudged => "–"
  }
}

pub fn fault(step: Step, verdict: Verdict) -> Text {
  match verdict {
    :early(frames) => "{step.label} was {frames.with_noun("frame", "frames")} early"
    :late(frames) => "{step.label} was {frames.with_noun("frame", "frames")} late"
    else => "{step.label} never came"
  }
}

// The class that gives a verdict its color.
pub fn tone(verdict: Verdict) -> Literal {
  match verdict {
    :hit => "hit"
    :early(_) => "early"
    :late(_) => "late"
    :missed => "missed"
    :unjudged => "unjudged"
  }
}
