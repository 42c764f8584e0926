// Where the trick is performed: what just happened, the track, and the keys.
import icons { Icon }
import ../demo
import ../library
import ../practice
import ../rules/attempt { Attempt }
import ../rules/frames { Speed }
import ../rules/plan { is_real }
import ../rules/stage { Stage }
import ../rules/trick { Key, Trick }
import ../sound
import ../wording
import ./pips { Pips }
import ./track { Track }

// Enter works the switch for sound too, since a trick may have taken Space.
pub view Arena() {
  <section id="arena" class="panel arena" aria-label="Practice" tabindex="-1">
    if library.entry.speed != :full { <Slowed/> }
    <Headline/>
    if demo.is_playing {
      <Track trick={library.trick} attempt={demo.shown} playhead={demo.playhead}/>
    } else {
      <Track trick={library.trick} attempt={practice.shown} playhead={practice.playhead}/>
    }
    <footer>
      <div class="pads" role="group" aria-label="Keys">
        for key in library.trick.keys() key key.code { <Pad button={key}/> }
      </div>
      <div class="row">
        <label>
          <input
            type="checkbox"
            role="switch"
            checked={sound.is_on}
            on.change={sound.toggle()}
            on.keydown.enter={sound.toggle()}
          />
          "Sound"
        </label>
        <button class="show" disabled={practice.is_running} on.click={demo.toggle()}>
          if demo.is_playing {
            <Icon name={icons.square}/>"Stop"
          } else {
            <Icon name={icons.play}/>"Show me"
          }
        </button>
        <SpeedControl/>
      </div>
    </footer>
  </section>
}

// Takes the focus from whichever control has it, which might also act on the trick's keys.
pub fn focus() { Window.focus("arena") }

view Slowed() {
  <p class="slowed">
    <b>"{library.entry.speed.percent}% speed"</b>
    if library.drill is some(drill) and drill.stage.needs_full_speed() {
      " · this stage only counts at 100%"
    } else {
      " · not in your rates"
    }
  </p>
}

// These are buttons, since radio buttons or a select would act on a trick's arrow keys.
view SpeedControl() {
  <div class="speed" role="group" aria-labelledby="speed-label">
    <span id="speed-label">"Speed"</span>
    <div class="segmented">
      for speed in Speed.all {
        <button aria-pressed={speed == library.entry.speed} on.click={practice.change_speed(speed)}>
          "{speed.percent}%"
        </button>
      }
    </div>
  </div>
}

data News { text: Text, tone: Literal = "plain-news" }

view Headline() {
  live opener = library.trick.steps[practice.asked.opener() else 0].key
  live news = if practice.is_running {
    News { text: "Go!" }
  } else if demo.is_playing {
    News { text: "Watch and listen" }
  } else {
    match practice.outcome {
      some(:judged(attempt)) => news_of(attempt, library.trick)
      some(:new_stage(attempt, stage)) => news_of_stage(attempt, stage)
      some(:false_start) => News { text: "False start, not counted" }
      some(:interrupted) => News { text: "Interrupted, not counted" }
      none => News { text: "Ready when you are" }
    }
  }

  <header>
    if library.drill is some(drill) and drill.stage != :passed {
      <p class="mode">{wording.stage(drill.stage)} <Pips hits={drill.hits}/></p>
    }
    <h2 class="headline {@news.tone}" role="status">{@news.text}</h2>
    <p class="prompt">
      if practice.is_running {
        "Make each input as the line crosses its box."
      } else if practice.held.is_held(@opener.code) {
        "Let go of " <kbd>{@opener.name}</kbd> ", then press it to go again."
      } else {
        "Press "
        <kbd>{@opener.name}</kbd>
        " to start, then make each input as the line crosses its box."
      }
    </p>
  </header>
}

fn news_of(attempt: Attempt, trick: Trick) -> News {
  faults = attempt.faults()
  praise = if is_real(attempt.plan, trick) { "Landed!" } else { "Hit!" }
  first = faults.first() else return News { text: praise, tone: "hit" }
  verdict = attempt.verdict(first)
  others = if faults.size > 1 { ", and {faults.size - 1} more missed" } else { "" }
  News { text: wording.fault(trick.steps[first], verdict) + others, tone: wording.tone(verdict) }
}

fn news_of_stage(attempt: Attempt, stage: Stage) -> News {
  if stage == :passed { return News { text: "Drill passed!", tone: "hit" } }
  if not attempt.is_landed() { return News { text: "Back a stage: {wording.stage(stage)}" } }
  News { text: "Cleared! Next: {wording.stage(stage)}", tone: "hit" }
}

// A pad lights up with its key, and stands in for it on a touch screen. The empty handler for moves
// keeps the pointer with the pad when a finger slides off it.
view Pad(button: Key) {
  <button
    class="pad"
    tabindex="-1"
    aria-pressed={practice.held.is_held(button.code)}
    on.pointerdown={if event.button == 0 { practice.key_down(button.code, event.time_stamp) }}
    on.pointermove={}
    on.pointerup={practice.key_up(button.code, event.time_stamp)}
    on.pointercancel={practice.interrupt()}
    on.contextmenu.prevent={}
  >
    {button.name}
  </button>
}
