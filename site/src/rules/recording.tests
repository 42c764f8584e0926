import ./helpers { micros }

fn heard(name: Str, edge: Edge, frame: Int) -> Played {
  Played { button: Key { code: name, name }, edge, at: micros(frame) }
}

const performance = [
  heard("Q", :release, 90),
  heard("A", :press, 100),
  heard("B", :press, 101),
  heard("A", :release, 110),
  heard("A", :press, 131),
]

fn shown(lines: [Line]) -> List<Text> {
  lines[1..].map(
    line => "{line.title()} {line.earliest else -1}..{line.latest else -1} from {line.reference else -1}"
  )
}

test "each press is timed from the one before it" {
  expect shown(lines_for(performance, 60, false))
    == ["Press B 0..3 from 0", "Press A 28..32 from 1"]
}

test "a release is timed from its own press, and left out if that wasn't recorded" {
  expect shown(lines_for(performance, 30, true))[1..]
    == ["Release A 3..7 from 0", "Press A 13..17 from 1"]
}

test "a recording stops at the most steps that a trick can have" {
  expect lines_for(List.filled_by(99, at => heard("A", :press, 9 * at)), 60, false).size == 24
}
