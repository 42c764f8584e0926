import ./samples { ledge_skip, slide_cancel }

// Writes a plan as, for each step, "-" if it's left out, "any" if it's untimed, or its window.
fn shown(plan: Plan) -> Text {
  words = plan.roles.map(role => match role {
    :left_out => "-"
    :untimed => "any"
    :timed(link) => "{link.window.earliest}..{link.window.latest}"
  })

  words.join(" ")
}

test "a link alone is just its two ends" {
  expect shown(plan_for(ledge_skip, 3, :alone(2))) == "- any - 27..33 -"
  expect shown(plan_for(ledge_skip, 3, :alone(0))) == "- any - 29..31 -"
}

test "a release brings its press along, untimed" {
  expect shown(plan_for(slide_cancel, 2, :alone(1))) == "any any 6..12 -"
  expect shown(plan_for(slide_cancel, 3, :alone(1))) == "any - any 4..7"
}

test "a widened window doesn't open before its reference" {
  expect shown(plan_for(slide_cancel, 3, :alone(6))) == "any - any 0..12"
}

test "the lead-in has everything up to the link" {
  expect shown(plan_for(ledge_skip, 3, :lead_in)) == "any 26..34 9..15 29..31 -"
}
