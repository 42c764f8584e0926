import ./attempt { Attempt }
import ./frames { Micros }
import ./plan { Plan, real }
import ./samples { ledge_skip }

// The time of a frame, at 60 frames a second.
pub fn micros(frame: Int) -> Micros { frame * 1_000_000 / 60 }

// An attempt whose steps land on these frames, counting from its start.
pub fn played(asked: Plan, frames: [Int?]) -> Attempt {
  Attempt { plan: asked, times: frames.map(frame => frame.map(found => micros(found))) }
}

// An attempt at the real Ledge skip. A perfect one is 0, 30, 42, 60, 81.
pub fn ledge(frames: [Int?]) -> Attempt { played(real(ledge_skip), frames) }
