// Turns time into frames. It's all in whole numbers, so that the rounding can be proved.
import json { Json }

// A game's frames per second, such as 59.94.
pub type Fps = Decimal(2)
pub type Rate = Fps where 10 <= it <= 240, "Use from 10 to 240 frames a second."

// How fast a trick is played.
pub table Speed  | percent: Int {
  half           | 50
  three_quarters | 75
  full           | 100
}

Speed is Json

// The frames that go by in a second of real time. It has the places to hold 75% of any rate
// exactly.
pub type Pace = Decimal(4) where 5 <= it <= 240

pub fn pace_at(rate: Rate, speed: Speed) -> Pace {
  // A frame lasts twice as long at 50%, and a third longer at 75%.
  claim match speed {
    :half => 2 * result.units == 100 * rate.units
    :three_quarters => 4 * result.units == 3 * 100 * rate.units
    :full => result.units == 100 * rate.units
  }

  Pace.units(rate.units * speed.percent)
}

// A time in microseconds.
pub type Micros = Int

// Plots and averages are finer than a verdict is, and count in thousandths of a frame.
pub type Fine = Int
pub const fine_per_frame = 1000
const half_frame = fine_per_frame / 2

// This is a minute at 60 frames a second.
pub const longest_wait = 3600
pub type Frame = Int where 0 <= it <= longest_wait, "Use a whole number from 0 to 3600."

// The frames on which an input is allowed, counting from its reference input. Both ends are
// allowed.
pub data FrameWindow { earliest: Int, latest: Int }
  where 0 <= earliest <= latest <= 2 * longest_wait

FrameWindow is Json

// A browser gives its times in milliseconds, with a fraction.
pub fn from_milliseconds(time: F64) -> Micros { (time * 1000.0).round().to_int_clamped() }

pub fn to_fine(elapsed: Micros, pace: Pace) -> Fine { (elapsed * pace.units).floor_div(10_000_000) }

pub fn to_micros(fine: Fine, pace: Pace) -> Micros { (fine * 10_000_000).floor_div(pace.units) }

// Half a frame rounds up.
pub fn nearest_frame(fine: Fine) -> Int { (fine + half_frame).floor_div(fine_per_frame) }

pub fn whole_frames(elapsed: Micros, pace: Pace) -> Int {
  // The answer is within half a frame of the exact one. The unit here is a frame over 10 billion.
  spec error = elapsed * pace.units - result * 10_000_000_000
  claim -5_000_000_000 <= error < 5_000_000_000

  nearest_frame(to_fine(elapsed, pace))
}

pub fn FrameWindow.allows(self, frame: Int) -> Bool { @earliest <= frame <= @latest }

pub fn FrameWindow.width(self) -> Int { @latest - @earliest + 1 }

// The best moment to aim for.
pub fn FrameWindow.middle(self) -> Fine {
  claim result - @opens() == @closes() - result

  (@earliest + @latest) * half_frame
}

// The first moment that rounds to a frame of the window.
pub fn FrameWindow.opens(self) -> Fine { @earliest * fine_per_frame - half_frame }

// The first moment after that which doesn't.
pub fn FrameWindow.closes(self) -> Fine { @latest * fine_per_frame + half_frame }

// How far a window reaches to either side of its middle.
pub fn FrameWindow.room(self) -> Fine { @closes() - @middle() }

// Whether an input that's this far from the middle of the window is inside it.
pub fn FrameWindow.allows_offset(self, offset: Fine) -> Bool {
  claim result == (-@room() <= offset < @room())

  @allows(nearest_frame(@middle() + offset))
}

// The box that's drawn for a window holds exactly the moments that the window allows.
pub proof fn edges_agree_with_frames(window: FrameWindow, moment: i32) {
  claim (window.opens() <= moment < window.closes()) == window.allows(nearest_frame(moment))
}
