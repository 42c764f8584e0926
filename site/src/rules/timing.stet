// Separates a link's steady bias from its scatter. It goes by medians and ranks, so that one wild
// input doesn't hide a habit.
import ./frames { Fine, FrameWindow }

// With fewer inputs than this, chance would pass for a habit.
pub const fewest_inputs = 5

// - `bias` is how far the typical input is from the middle of the window. It's negative if early.
// - `scatter` is how close to that typical input four in five of them come.
// - `lost_to_bias` is how many fewer misses there would be if every input moved to cancel the bias.
// - `lost_to_scatter` counts the rest of the misses.
pub data Timing { bias: Fine, scatter: Fine, lost_to_bias: Int, lost_to_scatter: Int }

// Whether a bias rounds to 0.0 frames.
pub fn is_negligible(bias: Fine) -> Bool { -50 < bias < 50 }

// The offsets are from the middle of the window.
pub fn analyze(offsets: [Fine], window: FrameWindow) -> Timing? {
  claim (result is none) == (offsets.size < fewest_inputs)

  // Every miss is put down to one cause or the other, and none to both.
  claim if result is some(timing) {
    timing.lost_to_bias >= 0
      and timing.lost_to_scatter >= 0
      and timing.lost_to_bias + timing.lost_to_scatter == misses_without(0, offsets, window)
  }

  claim if result is some(timing) {
    is_median(timing.bias, offsets) and is_reach(timing.scatter, offsets, timing.bias)
  }

  // The bias is blamed for as many misses as cancelling it would save on balance.
  claim if result is some(timing) {
    timing.lost_to_bias
      == max(misses_without(0, offsets, window) - misses_without(timing.bias, offsets, window), 0)
  }

  // Someone who is steady enough for the window, and only aims wrong, isn't told that she scatters.
  claim if result is some(timing) and every a in offsets {
    every b in offsets { a - b < window.closes() - window.middle() }
  } {
    timing.lost_to_scatter == 0
  }

  // Someone whose aim is true isn't told to change it.
  claim if result is some(timing) and timing.bias == 0 { timing.lost_to_bias == 0 }

  if offsets.size < fewest_inputs { return none }
  bias = median(offsets)
  centered = offsets.map(offset => offset - bias)
  lost = misses(offsets, window)
  lost_to_scatter = min(misses(centered, window), lost)
  Timing { bias, scatter: reach(centered), lost_to_bias: lost - lost_to_scatter, lost_to_scatter }
}

// How many inputs would be outside the window if this much bias were taken out of each.
pub spec fn misses_without(bias: Int, offsets: [Fine], window: FrameWindow) -> Int {
  half = (window.latest - window.earliest + 1) * 500
  offsets.count(offset => offset - bias < -half or offset - bias >= half)
}

// At most half of the values are on each side of it. That can leave a choice, which is settled by
// going halfway between the two in the middle.
spec fn is_median(middle: Int, values: [Fine]) -> Bool {
  in_order = values.sorted()
  values.size > 0
    and 2 * values.count(value => value < middle) <= values.size
    and 2 * values.count(value => value > middle) <= values.size
    and 0 <= in_order[(values.size - 1) / 2] + in_order[values.size / 2] - 2 * middle <= 1
}

// It's the least distance from the center that takes in four in five of the values.
pub spec fn is_reach(distance: Int, values: [Int], center: Int) -> Bool {
  5 * values.count(value => (value - center).abs() <= distance) >= 4 * values.size
    and 5 * values.count(value => (value - center).abs() < distance) < 4 * values.size
}

fn misses(offsets: [Fine], window: FrameWindow) -> Size {
  claim result == misses_without(0, offsets, window)

  offsets.count(offset => not window.allows_offset(offset))
}

fn median(values: [Fine]) -> Fine {
  require values.size > 0
  claim is_median(result, values)

  sorted = values.sorted()
  proof rank(sorted, (sorted.size - 1) / 2)
  proof rank(sorted, sorted.size / 2)
  (sorted[(sorted.size - 1) / 2] + sorted[sorted.size / 2]).floor_div(2)
}

// The distance from zero that takes in four in five of the values.
pub fn reach(values: [Int]) -> Int {
  claim if values.is_empty() { result == 0 } else { is_reach(result, values, 0) }

  distances = values.map(value => value.abs()).sorted()
  if distances.is_empty() { return 0 }
  at = (4 * distances.size).ceil_div(5) - 1
  proof rank(distances, at)
  distances[at]
}

// An item's position in a sorted list bounds how many are on each side of it.
proof fn rank(sorted: [Int], at: Int) {
  require 0 <= at < sorted.size
  require every i in 0..sorted.size {
    every j in 0..i { sorted[j] <= sorted[i] }
  }

  claim sorted.count(value => value < sorted[at]) <= at
  claim sorted.count(value => value <= sorted[at]) > at
  claim sorted.count(value => value > sorted[at]) < sorted.size - at
}
