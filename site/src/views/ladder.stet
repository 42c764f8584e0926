// A drill's progress: the stages, the hits in a row, and a chart of the shrinking window.
import widgets/dialog
import widgets/toasts
import ../drills
import ../history
import ../library
import ../rules/drill { hits_to_advance, misses_to_ease }
import ../rules/entry { Drilling }
import ../rules/stage { Stage, widened }
import ../rules/trick { Trick }
import ../wording
import ./arena
import ./funnel { Funnel }
import ./pips { Pips }

pub action start_drill(step: Size) {
  skip if running

  if not library.has_stages_to_lose() or await agrees_to_end_drill() { drills.begin(step) }
  arena.focus()
}

fn agrees_to_end_drill() -> Bool {
  asked = library.entry
  drilling = asked.drilling else panic("only a running drill has stages to lose")
  has_agreed = await dialog.confirm(
    "End your drill of {asked.trick.steps[drilling.drill.step].label}?",
    detail: "Starting a new one loses the stages that you've cleared.",
    accept: "Start the new drill",
    decline: "Keep drilling",
    is_destructive: true,
  )

  // Her yes was about that drill, and another tab may have moved on to a different one.
  is_same = library.entry.id == asked.id and library.entry.drilling?.began == drilling.began
  if has_agreed and not is_same {
    toasts.show("Another tab has changed the trick or its drill, so no new drill was started.")
  }

  has_agreed and is_same
}

fn end_drill() {
  drills.end()
  arena.focus()
}

pub view Ladder(drilling: Drilling, trick: Trick) {
  live drill = drilling.drill
  live stages = @drill.ladder(trick)
  live cleared = @stages.find(@drill.stage) else @stages.size
  live is_passed = @drill.stage == :passed

  <section class="panel drill" aria-label="Drill">
    <h2 class="eyebrow">
      if @is_passed { "Drill passed" } else { "Drilling" }
    </h2>
    <h3>{trick.steps[@drill.step].label}</h3>
    <ol aria-label="Stages">
      for at, stage in @stages key at {
        <li class.cleared={at < @cleared} aria-current={if at == @cleared { "step" }}>
          <span>{wording.stage(stage)}</span>
          " "
          <small>{detail(trick, @drill.step, stage)}</small>
          if at == @cleared { <Pips hits={@drill.hits}/> }
        </li>
      }
    </ol>
    <Funnel attempts={history.since(drilling.began)} step={@drill.step} trick={trick}/>
    if not @is_passed {
      <p class="note">
        "{hits_to_advance} in a row move you on. {misses_to_ease} misses in a row step you back."
        if library.entry.speed != :full { " From “True window” on, only 100% speed counts." }
      </p>
    }
    <button class.primary={@is_passed} on.click={end_drill()}>
      if @is_passed { "Find the next weakest link" } else { "End the drill" }
    </button>
  </section>
}

fn detail(trick: Trick, step: Size, stage: Stage) -> Text {
  match stage {
    :alone(slack) => "{wording.window(widened(trick.window_of(step), slack))} f"
    :lead_in => "{step + 1} inputs"
    :whole | :passed => "{trick.steps.size} inputs"
  }
}
