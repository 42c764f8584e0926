fn failed(times: Size, of: Size, alone: Size = 0) -> Tally {
  Tally { made: of, failed: times, failed_alone: alone }
}

test "the weakest link has the largest share of failures, and not the most" {
  expect weakest([failed(8, of: 30), failed(2, of: 5)]) == 1
  expect weakest([failed(8, of: 30), failed(2, of: 8)]) == 0
}

test "a link needs five attempts and a failure" {
  expect weakest([failed(1, of: 30), failed(4, of: 4)]) == 0
  expect weakest([failed(0, of: 30), failed(4, of: 4), failed(0, of: 0)]) is none
}

test "shares that round to the same percentage aren't a tie" {
  expect weakest([failed(1, of: 30, alone: 1), failed(1, of: 29)]) == 1
}

test "a tie goes to the larger share as the only fault, and then to the earlier" {
  expect weakest([failed(12, of: 30, alone: 5), failed(2, of: 5, alone: 1)]) == 1
  expect weakest([failed(2, of: 5, alone: 1), failed(12, of: 30, alone: 6)]) == 0
}
