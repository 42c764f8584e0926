test "time rounds to the nearest frame, and half a frame rounds up" {
  expect whole_frames(0, 60) == 0
  expect whole_frames(8_333, 60) == 0
  expect whole_frames(8_334, 60) == 1
  expect whole_frames(25_000, 60) == 2
  expect whole_frames(1_000_000, 30) == 30
}

test "a time before the reference is a negative number of frames" {
  expect whole_frames(-8_000, 60) == 0
  expect whole_frames(-9_000, 60) == -1
  expect whole_frames(-50_000, 60) == -3
}

test "a fractional rate doesn't drift over a long wait" {
  expect whole_frames(60_000_000, 60) == 3600
  expect whole_frames(60_000_000, 59.94) == 3596
}

test "a window's middle may be between two frames" {
  window = FrameWindow { earliest: 4, latest: 5 }
  expect (window.opens(), window.middle(), window.closes()) == (3500, 4500, 5500)
  expect window.width() == 2
}

test "a frame's time converts back to that frame" (frame: Frame, rate: Rate, speed: Speed) {
  pace = pace_at(rate, speed)
  expect whole_frames(to_micros(frame * fine_per_frame, pace), pace) == frame
}

test "a slowed rate is exact, though the editor wouldn't allow it" {
  expect [pace_at(10, :half), pace_at(10.01, :three_quarters), pace_at(240, :full)]
    == [5, 7.5075, 240]
  expect whole_frames(80_080_080, pace_at(59.94, :three_quarters)) == 3600
  expect to_fine(80_080_081, pace_at(59.94, :three_quarters)) == 3_600_000
}

test "a browser's time keeps its fraction of a millisecond, which can decide a frame" {
  expect from_milliseconds(86_400_000.1) == 86_400_000_100
  expect whole_frames(from_milliseconds(1008.3) - from_milliseconds(1000.0), 60) == 0
  expect whole_frames(from_milliseconds(1008.4) - from_milliseconds(1000.0), 60) == 1
}
