test "a link goes by the last 30 attempts, or those since its latest pass" {
  drills = [
    Span { step: 2, began: 10, passed: 13 },
    Span { step: 2, began: 20, passed: 25 },
    Span { step: 1, began: 25, passed: 29 },
    Span { step: 2, began: 35, passed: none },
  ]
  expect [1, 2, 3].map(step => own_from(step, drills, 40)) == [29, 25, 10]
  expect [1, 2, 3].map(step => own_from(step, drills, 57)) == [29, 27, 27]
}

test "an attempt that ended just as a drill began was made by then" {
  made_at = [10, 20, 20, 30].map(ms => Moment.from_ms(ms))
  expect [9, 19, 20, 99].map(ms => made_by(Moment.from_ms(ms), made_at)) == [0, 1, 3, 4]
}

test "what happens next comes last, though the clock has stood still or been put back" {
  known = [50, 70, 60].map(ms => Moment.from_ms(ms))
  expect [5, 70, 90].map(now => moment_after(known, Moment.from_ms(now)).ms()) == [71, 71, 90]
}
