// Listens to one performance of a trick, and hands back lines for its draft.
import ../controller
import ../keyboard
import ../rules/draft { Line }
import ../rules/frames { Rate, from_milliseconds }
import ../rules/keys { Keys }
import ../rules/recording { Played, lines_for, margin }
import ../rules/trick { Key }

pub view Recorder(rate: Rate, on.done: List<Line>, on.cancel) {
  var held = Keys()
  var played: List<Played> = []
  var with_releases = false

  live lines = lines_for(@played, rate, @with_releases)

  fn press(button: Key, time_stamp: F64, is_repeat: Bool) {
    stroke = @held.down(button.code, from_milliseconds(time_stamp), is_repeat) else return
    @played.push(Played { button, edge: :press, at: stroke.at })
  }

  fn release(code: Str, time_stamp: F64) {
    stroke = @held.up(code, from_milliseconds(time_stamp)) else return
    button = (@played.last_where(earlier => earlier.button.code == code) else return).button
    @played.push(Played { button, edge: :release, at: stroke.at })
  }

  fn key_down(event: KeyEvent) {
    button = keyboard.key_of(event) else return
    event.prevent_default()
    press(button, event.time_stamp, event.repeat)
  }

  fn start_over() {
    @played = []
    Window.focus("recording")
  }

  <div class="recorder">
    <controller.Listener
      on.down={press(value.button, value.time_stamp, false)}
      on.up={release(value.button.code, value.time_stamp)}
      on.lost={@held = Keys()}
    />
    <div
      id="recording"
      role="group"
      aria-label="Recording"
      tabindex="0"
      autofocus
      on.keydown={key_down(event)}
      on.keyup={release(event.code, event.time_stamp)}
      on.blur={@held = Keys()}
    >
      <p class="when-focused">
        "Play the trick once. Each input gets {margin} frames to either side."
      </p>
      <p class="when-blurred">"Click here to go on recording."</p>
      <div class="caps">
        for line in @lines {
          <kbd class="cap" class.released={line.edge == :release}>{line.button?.name else ""}</kbd>
        }
      </div>
    </div>
    <div class="row">
      <label>
        <input
          type="checkbox"
          role="switch"
          checked={edit @with_releases}
          on.change={Window.focus("recording")}
        />
        "Time the releases too"
      </label>
      <button type="button" class="end" on.click={on.cancel()}>"Back"</button>
      <button type="button" on.click={start_over()}>"Start over"</button>
      <button type="button" class="primary" disabled={@lines.size < 2} on.click={on.done(@lines)}>
        "Use these inputs"
      </button>
    </div>
  </div>
}
