// Tricks, steps and attempts for any test to build on. The page tests' helpers are in ../helpers/.
import ./attempt { Attempt }
import ./frames { FrameWindow, Micros }
import ./plan { Plan, real }
import ./samples { ledge_skip }
import ./trick { Key, Link, Step, Trick }

// The time of a frame, at 60 frames a second.
pub fn micros(frame: Int) -> Micros { frame * 1_000_000 / 60 }

// An attempt whose steps come on these frames, counting from its start.
pub fn played(asked: Plan, frames: [Int?]) -> Attempt {
  Attempt { plan: asked, times: frames.map(frame => frame.map(found => micros(found))) }
}

// An attempt at the real Ledge skip. A perfect one is 0, 30, 42, 60, 81.
pub fn ledge(frames: [Int?]) -> Attempt { played(real(ledge_skip), frames) }

// A press of a letter's key, which goes by that letter.
pub fn press(letter: Str, link: Link? = none) -> Step {
  Step { label: letter, key: Key { code: "Key{letter}", name: letter }, edge: :press, link }
}

pub fn release(letter: Str, link: Link) -> Step {
  Step { ..press(letter, link), label: "Release {letter}", edge: :release }
}

pub fn after(reference: Size, earliest: Int, latest: Int) -> Link {
  Link { reference, window: FrameWindow { earliest, latest } }
}

// A trick at 60 frames a second, in which these steps follow a press of A.
pub fn a_then(steps: List<Step>) -> Trick {
  Trick { name: "Test", rate: 60, steps: [press("A")] + steps }
}

pub const abc = a_then([press("B", after(0, 20, 24)), press("C", after(1, 10, 12))])
pub const chord = a_then([press("B", after(0, 0, 1))])
pub const chord_and_more = a_then([press("B", after(0, 0, 1)), press("C", after(1, 20, 22))])

// At 50 frames a second a frame is 20 ms, so B is a hit from 390 ms until 410 ms.
pub const one_frame = Trick { ..a_then([press("B", after(0, 20, 20))]), rate: 50 }

// A, B, C and so on, each 9–11 frames after the last.
pub fn chain(inputs: Size) -> Trick {
  a_then(
    List.filled_by(inputs - 1, before => press("{Char(u8(66 + before))}", after(before, 9, 11)))
  )
}
