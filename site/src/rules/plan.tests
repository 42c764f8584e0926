import ./samples { ledge_skip }

test "a plan is only real with the trick's own rate, speed, steps and windows" {
  whole = real(ledge_skip)
  expect is_real(whole, ledge_skip)
  expect not is_real(Plan { ..whole, rate: 30 }, ledge_skip)

  slowed = Plan { ..whole, speed: :half }
  expect not is_real(slowed, ledge_skip) and not is_real(slowed, Trick { ..ledge_skip, rate: 30 })

  var partial = copy whole
  partial.roles[4] = :left_out
  expect not is_real(partial, ledge_skip)

  var wider = copy whole
  if edit wider.roles[3] is :timed(link) { link.window.latest += 1 }
  expect not is_real(wider, ledge_skip)
}

test "a new name or label doesn't change what's real" {
  var renamed = Trick { ..ledge_skip, name: "Gap skip" }
  renamed.steps[1].label = "Leap"
  expect is_real(real(ledge_skip), renamed)
}
