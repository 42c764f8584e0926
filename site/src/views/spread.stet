// Plots a link's inputs as early or late, around its window.
import ../library
import ../rules/frames { Fine, FrameWindow, fine_per_frame }
import ./axis { Axis }

// Every plot has this one scale, so that links, and a drill's before and after, can be compared by
// eye.
live axis = {
  widest = library.trick.steps.filter_map(step => step.link?.window.width()).max() else 1
  reach = (min(widest / 2, 10) + 4) * fine_per_frame
  Axis { start: -reach, end: reach }
}

// The class for an input that came this far from the middle of the window.
fn tone(offset: Fine, window: FrameWindow) -> Literal {
  if window.allows_offset(offset) { return "hit" }
  if offset < 0 { "early" } else { "late" }
}

pub view Spread(offsets: List<Fine>, window: FrameWindow, bias: Fine?) {
  live room = window.room()
  live early = offsets.count(offset => tone(offset, window) == "early")
  live late = offsets.count(offset => tone(offset, window) == "late")

  <div
    class="spread"
    role="img"
    aria-label="{@early} early, {offsets.size - @early - @late} in the window, {@late} late"
  >
    <div
      class="band"
      style.left="{@axis.place(-@room)}%"
      style.width="{@axis.length(-@room, @room)}%"
      style.background-size="{100.0 * F64(fine_per_frame) / F64(min(2 * @room, @axis.end - @axis.start))}% 100%"
    ></div>
    if bias is some(typical) {
      <div class="typical" style.left="{@axis.place(typical)}%"></div>
    }
    for at, offset in offsets key at {
      <div
        class="dot {tone(offset, window)}"
        class.beyond={offset.abs() > @axis.end}
        style.left="{@axis.place(offset)}%"
        style.top="{12 + 76 * (at + 1) / offsets.size}%"
      ></div>
    }
  </div>
}
