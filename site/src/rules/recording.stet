// Drafts a trick from one performance of it.
import ./draft { Line }
import ./frames { Micros, Rate, pace_at, whole_frames }
import ./trick { Edge, Key, most_steps }

// Each window reaches this many frames to either side of what was played.
pub const margin = 2

pub data Played { button: Key, edge: Edge, at: Micros }

// A press is timed from the press before it, and a release from its own press. So nothing is timed
// from a release, and one that doesn't matter can simply be removed.
pub fn lines_for(played: [Played], rate: Rate, with_releases: Bool) -> List<Line> {
  var kept = List<Played>(), lines = List<Line>()
  for stroke in played {
    if lines.size == most_steps { break }
    reference = kept.find_last_where(earlier => is_reference_for(earlier, stroke))
    if stroke.edge == :release and (reference is none or not with_releases) { continue }

    var line = Line { id: lines.size, button: stroke.button, edge: stroke.edge, reference }
    if reference is some(at) {
      frame = whole_frames(stroke.at - kept[at].at, pace_at(rate, :full))
      (line.earliest, line.latest) = (max(frame - margin, 0), frame + margin)
    }

    kept.push(stroke)
    lines.push(line)
  }

  lines
}

fn is_reference_for(earlier: Played, stroke: Played) -> Bool {
  earlier.edge == :press and (stroke.edge == :press or earlier.button.code == stroke.button.code)
}
