// Places times along a drawing, as percentages of its length.
import ../rules/frames { Fine, fine_per_frame }

pub data Axis { start: Fine, end: Fine } where start < end

// A time that's off the axis is put at its end.
pub fn Axis.place(self, time: Fine) -> F64 {
  (100.0 * F64(time.clamp(@start, @end) - @start) / F64(@end - @start)).round_to(2)
}

pub fn Axis.length(self, from: Fine, to: Fine) -> F64 {
  max(@place(to) - @place(from), 0.0).round_to(2)
}

// Round numbers of frames to label the axis with, and at most this many.
pub fn Axis.ticks(self, most: Int) -> List<Int> {
  first = @start.ceil_div(fine_per_frame)
  last = @end.floor_div(fine_per_frame)
  spacing = [1, 2, 5, 10, 20, 50, 100, 200, 500, 1000, 2000, 5000].first_where(
    gap => (last - first) / gap < most
  ) else 20_000
  var frames = List<Int>()
  for tick in first.ceil_div(spacing)..=last.floor_div(spacing) { frames.push(tick * spacing) }
  frames
}

expect Axis { start: -2000, end: 8000 }.place(3000) == 50.0
expect Axis { start: -2000, end: 8000 }.place(99_000) == 100.0
expect Axis { start: -2500, end: 42_000 }.ticks(6) == [0, 10, 20, 30, 40]
