// Chooses what to tell someone about a link that she keeps failing.
import ./frames { FrameWindow }
import ./timing { Timing, is_negligible }

pub type Advice = learn_order | change_aim | change_aim_and_rhythm | change_rhythm | carry_on

// `absent` is how many times the input was blamed for never coming.
pub fn advise(habits: Timing, absent: Int, window: FrameWindow) -> Advice {
  spec half = (window.latest - window.earliest + 1) * 500
  spec is_outside = habits.bias < -half or habits.bias >= half
  claim (result == :learn_order)
    == (absent > habits.lost_to_bias and absent > habits.lost_to_scatter)

  // She's never left to aim where even a perfect rhythm would miss.
  claim if is_outside and result != :learn_order {
    result == if habits.scatter > half { :change_aim_and_rhythm } else { :change_aim }
  }

  // A bias that rounds to 0.0 frames is never blamed.
  claim if habits.bias.abs() < 50 { result is not (:change_aim | :change_aim_and_rhythm) }

  // Any other that's inside the window is blamed just if it costs at least as much as her scatter.
  claim if not is_outside and habits.bias.abs() >= 50 and result != :learn_order {
    result != :change_aim_and_rhythm
      and (result == :change_aim) == (habits.lost_to_bias >= max(habits.lost_to_scatter, 1))
  }

  claim if result == :carry_on { habits.scatter < half }
  claim if result == :change_rhythm { habits.scatter >= half }

  if absent > max(habits.lost_to_bias, habits.lost_to_scatter) { return :learn_order }
  if not window.allows_offset(habits.bias) {
    return if habits.scatter > window.room() { :change_aim_and_rhythm } else { :change_aim }
  }

  costs_most = habits.lost_to_bias > 0 and habits.lost_to_bias >= habits.lost_to_scatter
  if costs_most and not is_negligible(habits.bias) { return :change_aim }
  if habits.scatter < window.room() { :carry_on } else { :change_rhythm }
}
