// Separates a link's steady bias from its scatter. It goes by medians and ranks, so that one wild
// input doesn't hide a habit.
import ./attempt { Attempt }
import ./frames { Fine, FrameWindow, nearest_frame }

// With fewer inputs than this, chance would pass for a habit.
pub const fewest_inputs = 5

// - `bias` is how far the typical input is from the middle of the window. It's negative if early.
// - `scatter` is how close to that typical input four in five of them land.
// - `lost_to_bias` counts the misses that would be saved if every input moved to cancel the bias.
// - `lost_to_scatter` counts the misses that would be left.
pub data Timing { bias: Fine, scatter: Fine, lost_to_bias: Int, lost_to_scatter: Int }

pub fn offsets_of(attempts: [Attempt], step: Size) -> List<Fine> {
  attempts.filter_map(attempt => attempt.offset(step))
}

// The offsets are from the middle of the window.
pub fn analyze(offsets: [Fine], window: FrameWindow) -> Timing? {
  claim (result is none) == (offsets.size < fewest_inputs)

  // Every miss is put down to one cause or the other, and none to both.
  claim if result is some(timing) {
    timing.lost_to_bias >= 0
      and timing.lost_to_scatter >= 0
      and timing.lost_to_bias + timing.lost_to_scatter == misses(offsets, window)
  }

  if offsets.size < fewest_inputs { return none }
  bias = median(offsets)
  centered = offsets.map(offset => offset - bias)
  lost = misses(offsets, window)
  lost_to_scatter = min(misses(centered, window), lost)
  Timing { bias, scatter: reach(centered), lost_to_bias: lost - lost_to_scatter, lost_to_scatter }
}

fn misses(offsets: [Fine], window: FrameWindow) -> Size {
  offsets.count(offset => not window.allows(nearest_frame(window.middle() + offset)))
}

fn median(values: [Fine]) -> Fine {
  sorted = values.sorted()
  (sorted[(sorted.size - 1) / 2] + sorted[sorted.size / 2]).floor_div(2)
}

// The distance from zero that takes in four in five of the values.
pub fn reach(values: [Int]) -> Int {
  distances = values.map(value => value.abs()).sorted()
  if distances.is_empty() { 0 } else { distances[(4 * distances.size).ceil_div(5) - 1] }
}
