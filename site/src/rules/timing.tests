// This allows offsets from -1500 up to 1500.
const window = FrameWindow { earliest: 29, latest: 31 }

test "steady lateness is bias" {
  expect analyze([2000, 2200, 1800, 2100, 1400], window)
    == Timing { bias: 2000, scatter: 200, lost_to_bias: 4, lost_to_scatter: 0 }
}

test "missing on both sides is scatter" {
  expect analyze([-3000, 2500, 0, -2000, 2000, 100], window)
    == Timing { bias: 50, scatter: 2450, lost_to_bias: 0, lost_to_scatter: 4 }
}

test "a link can suffer from both" {
  expect analyze([-2000, -2000, -2500, -6000, -1000], window)
    == Timing { bias: -2000, scatter: 1000, lost_to_bias: 3, lost_to_scatter: 1 }
}

test "one wild input moves neither figure far" {
  timing = analyze([0, 100, -100, 200, 25_000], window) else panic("five inputs are enough")
  expect (timing.bias, timing.scatter) == (100, 200)
}

test "four inputs are too few to go by" { expect analyze([1, 2, 3, 4], window) is none }

test "a steady shift changes the bias and leaves the scatter alone" (
  some_offsets: List<i16>,
  by: i16,
) {
  offsets = some_offsets.map(offset => Int(offset))
  before = analyze(offsets, window) else return
  after = analyze(offsets.map(offset => offset + by), window) else panic("there are as many")
  expect (after.bias, after.scatter) == (before.bias + by, before.scatter)
  expect 5 * offsets.count(offset => (offset - before.bias).abs() <= before.scatter)
    >= 4 * offsets.size
}

test "a bias isn't blamed if cancelling it would lose as many hits as it saves" {
  // Moving everything 1000 earlier saves the two late inputs, and loses the two earliest.
  expect analyze([-1000, -800, 1000, 1600, 1800], window)
    == Timing { bias: 1000, scatter: 1800, lost_to_bias: 0, lost_to_scatter: 2 }
}
