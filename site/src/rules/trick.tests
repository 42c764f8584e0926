import ./samples { ledge_skip, triple_hop }

fn step(code: Str, edge: Edge, reference: Size?) -> Step {
  window = FrameWindow { earliest: 1, latest: 2 }
  Step {
    label: code,
    key: Key { code, name: code },
    edge,
    link: reference.map(earlier => Link { reference: earlier, window }),
  }
}

test "a trick needs two inputs" {
  expect not are_playable([])
  expect not are_playable([step("A", :press, none)])
  expect are_playable([step("A", :press, none), step("B", :press, 0)])
}

test "each input but the first is timed from an earlier one" {
  expect not are_playable([step("A", :press, 0), step("B", :press, 0)])
  expect not are_playable([step("A", :press, none), step("B", :press, none)])
  expect not are_playable([step("A", :press, none), step("B", :press, 1)])
}

test "a key is only released while it's down" {
  (press, release) = (step("A", :press, none), step("A", :release, 0))
  expect are_playable([press, release])
  expect not are_playable([press, release, release])
  expect not are_playable([press, step("B", :release, 0)])
}

test "each key is listed once" {
  expect ledge_skip.keys().map(key => key.name) == ["→", "X", "C"]
  expect triple_hop.keys().size == 1
}

test "a trick that breaks a rule can't be read from saved text" {
  saved = json.encode(ledge_skip)
  expect json.try_decode<Trick>(saved) == ledge_skip
  expect json.try_decode<Trick>(saved.replace(`"reference":3`, `"reference":4`)) is none
  expect json.try_decode<Trick>(saved.replace(`"latest":23`, `"latest":18`)) is none
}
