// Charts a drill's attempts from left to right, each against the window that it had.
import ../rules/attempt { Attempt }
import ../rules/frames { fine_per_frame }
import ../rules/trick { Trick }
import ../wording
import ./axis { Axis }

const most_columns = 40
const fewest_columns = 15

pub view Funnel(attempts: List<Attempt>, step: Size, trick: Trick) {
  live shown = attempts[max(attempts.size - most_columns, 0)..].list()
  live middle = trick.window_of(step).middle()
  live widest = @shown.filter_map(attempt => attempt.plan.link(step)?.window.closes()).max()
  live reach = (@widest else trick.window_of(step).closes()) - @middle + 2 * fine_per_frame
  live axis = Axis { start: @middle - @reach, end: @middle + @reach }

  <div
    class="funnel"
    role="img"
    aria-label="The window and your input, for each attempt of the drill"
  >
    <small class="late">"late"</small>
    <small class="early">"early"</small>
    if @shown.is_empty() { <p class="note">"Your attempts will be plotted here."</p> }
    for at, attempt in @shown key at {
      window = (attempt.plan.link(step) else continue).window
      <div
        class="try {wording.tone(attempt.verdict(step))}"
        style.width="{100.0 / F64(max(@shown.size, fewest_columns))}%"
      >
        <div
          class="margin"
          style.bottom="{@axis.place(window.opens())}%"
          style.height="{@axis.length(window.opens(), window.closes())}%"
        ></div>
        if attempt.offset(step) is some(offset) {
          <div class="point" style.bottom="{@axis.place(window.middle() + offset)}%"></div>
        }
      </div>
    }
  </div>
}
