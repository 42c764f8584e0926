// The tricks that a new visitor starts with. They're made up, and aren't any one game's.
import ./frames { FrameWindow }
import ./trick { Key, Link, Step, Trick }

// These keys are in the same places on QWERTY, QWERTZ and AZERTY keyboards.
const right = Key { code: "ArrowRight", name: "→" }
const down = Key { code: "ArrowDown", name: "↓" }
const x = Key { code: "KeyX", name: "X" }
const c = Key { code: "KeyC", name: "C" }
const space = Key { code: "Space", name: "Space" }

fn after(reference: Size, earliest: Int, latest: Int) -> Link {
  Link { reference, window: FrameWindow { earliest, latest } }
}

pub const ledge_skip = Trick {
  name: "Ledge skip",
  rate: 60,
  steps: [
    Step { label: "Run", key: right, edge: :press },
    Step { label: "Jump", key: x, edge: :press, link: after(0, 26, 34) },
    Step { label: "Cut the jump", key: x, edge: :release, link: after(1, 9, 15) },
    Step { label: "Air dash", key: c, edge: :press, link: after(1, 29, 31) },
    Step { label: "Wall kick", key: x, edge: :press, link: after(3, 19, 23) },
  ],
}

pub const slide_cancel = Trick {
  name: "Slide cancel",
  rate: 60,
  steps: [
    Step { label: "Crouch", key: down, edge: :press },
    Step { label: "Slide", key: c, edge: :press, link: after(0, 14, 22) },
    Step { label: "Stand", key: down, edge: :release, link: after(1, 7, 11) },
    Step { label: "Hop", key: x, edge: :press, link: after(2, 5, 6) },
  ],
}

pub const triple_hop = Trick {
  name: "Triple hop",
  rate: 30,
  steps: [
    Step { label: "First hop", key: space, edge: :press },
    Step { label: "Second hop", key: space, edge: :press, link: after(0, 14, 16) },
    Step { label: "Clip", key: space, edge: :press, link: after(1, 18, 18) },
  ],
}
