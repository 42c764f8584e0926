test "a held key is pressed once, until it's let go" {
  var keys = Keys()
  expect keys.down("A", 1, false) is not none
  expect keys.down("A", 2, true) is none

  // Some keyboards don't mark their repeats.
  expect keys.down("A", 3, false) is none
  expect keys.up("A", 4) is not none
  expect keys.down("A", 5, false) is not none
}

test "a key that was already down when the page got the focus isn't a press" {
  var keys = Keys()
  expect keys.down("A", 1, true) is none
  expect keys.is_held("A")
}

type Name = a | b
type Report = down(Name, Bool) | up(Name)

test "no key is pressed twice without coming up in between" (reports: List<Report>) {
  var keys = Keys(), pressed = Set<Text>()
  for at, report in reports {
    match report {
      :down(key, is_repeat) => if keys.down(key.name, at, is_repeat) is not none {
        expect not pressed.has(key.name)
        pressed.add(key.name)
      }
      :up(key) => {
        _ = keys.up(key.name, at)
        pressed.swap_remove(key.name)
      }
    }
  }
}
