// The cues. Each input has a row, with a line from its reference input to its window, and a
// playhead sweeps across them all.
import ../rules/attempt { Attempt, Verdict, blank }
import ../rules/frames { Fine, fine_per_frame }
import ../rules/timeline { Cue, Target }
import ../rules/trick { Step, Trick }
import ../wording
import ./axis { Axis }

// A ring takes this long to close on its cue.
const approach: Fine = 24 * fine_per_frame

// `playhead` is none unless the attempt is under way.
pub view Track(trick: Trick, attempt: Attempt, playhead: Fine? = none) {
  live cues = timeline.cues(trick, attempt)
  live axis = axis_for(timeline.cues(trick, blank(attempt.plan)), @cues)
  live is_over = playhead is none and @cues.any(cue => cue.came is not none)

  <div class="track" class.long={@cues.size > 10}>
    <div class="ruler" aria-hidden="true">
      for frame in @axis.ticks(10) {
        <span style.left="{@axis.place(frame * fine_per_frame)}%">"{frame}"</span>
      }
      if not @is_over {
        <div class="playhead" style.left="{@axis.place(playhead else 0)}%"></div>
      }
    </div>
    <ol aria-label="Inputs">
      for row, cue in @cues {
        step = trick.steps[cue.step]
        verdict = attempt.verdict(cue.step)
        is_settled = @is_over or cue.came is not none
        <li class="cue {if is_settled { wording.tone(verdict) } else { "waiting" }}">
          <Name step={step}/>
          <div class="lane" aria-hidden="true">
            if cue.target is some(target) {
              rows_up = row - (@cues.find_where(other => other.step == target.reference) else row)
              <Gate target={target} step={step} axis={@axis} rows_up={rows_up}/>
            } else {
              <div class="anytime" style.left="{@axis.place(cue.due)}%"></div>
            }
            if cue.came is some(time) {
              <div class="mark" style.left="{@axis.place(time)}%"></div>
            } else if playhead is some(time) {
              <Ring left={@axis.place(cue.due)} remaining={cue.due - time}/>
            }
          </div>
          <Result
            cue={cue}
            is_first={row == 0}
            verdict={if is_settled { some(verdict) } else { none }}
          />
        </li>
      }
    </ol>
  </div>
}

// The scale is that of a perfect attempt with some room to spare, so that it holds still unless an
// input is very late.
fn axis_for(ideal: [Cue], actual: [Cue]) -> Axis {
  length = max(furthest(ideal), 10 * fine_per_frame)
  Axis { start: -length / 20, end: max(length + length / 7, furthest(actual) + length / 30) }
}

fn furthest(cues: [Cue]) -> Fine {
  ends = cues.map(cue => max(cue.time(), cue.target.map(it => it.from + it.window.closes()) else 0))
  ends.max() else 0
}

view Name(step: Step) {
  <div class="name">
    <kbd class="cap" class.released={step.edge == :release} aria-hidden="true">{step.key.name}</kbd>
    <div><b>{step.label}</b> " " <small>{wording.action_of(step)}</small></div>
  </div>
}

// The solid box is the true window, with a cell for each frame. A drill's slack shows around it.
view Gate(target: Target, step: Step, axis: Axis, rows_up: Int) {
  live opens = target.from + target.window.opens()
  live true_window = step.link?.window else target.window
  live true_opens = target.from + @true_window.opens()

  <div
    class="wire"
    style.left="{axis.place(target.from)}%"
    style.width="{axis.length(target.from, @opens)}%"
    style.height="{100 * rows_up}%"
  ></div>
  if @true_window != target.window {
    <div
      class="slack"
      style.left="{axis.place(@opens)}%"
      style.width="{axis.length(@opens, target.from + target.window.closes())}%"
    ></div>
  }
  <div
    class="gate"
    style.left="{axis.place(@true_opens)}%"
    style.width="{axis.length(@true_opens, target.from + @true_window.closes())}%"
    style.background-size="{100.0 / F64(min(@true_window.width(), 30))}% 100%"
  ></div>
}

view Ring(left: F64, remaining: Fine) {
  live openness = F64(remaining) / F64(approach)

  if 0 <= remaining <= approach {
    <div
      class="ring"
      style.left="{left}%"
      style.width="{14.0 + 90.0 * @openness}px"
      style.opacity="{1.0 - @openness * @openness}"
    ></div>
  }
}

// Until there's a verdict, this gives the window.
view Result(cue: Cue, is_first: Bool, verdict: Verdict?) {
  <div class="result">
    if is_first {
      <small>"start"</small>
    } else if verdict is some(found) {
      <b>{wording.short_verdict(found)}</b>
    } else if cue.target is some(target) {
      <small>"{wording.window(target.window)} f"</small>
    } else {
      <small>"any time"</small>
    }
  </div>
}
