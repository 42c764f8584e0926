// The dialog in which a trick is described.
import icons { Icon }
import router
import widgets/dialog
import ../history
import ../library
import ../rules/attempt { blank }
import ../rules/draft { Draft, Problem }
import ../rules/entry { Entry }
import ../rules/frames { Rate }
import ../rules/plan { real }
import ../rules/timeline { clash_with }
import ../rules/trick { Trick, most_steps }
import ./lines { Lines }
import ./recorder { Recorder }
import ./track { Track }

const discard_question = "Discard your changes?"

// `id` is none for a new trick.
pub view Editor(id: Text?, original: Draft, on.close) {
  var draft = original
  var has_tried_to_save = false
  var is_recording = false

  live has_work = @draft != original or @is_recording
  live saved = library.entries.first_where(entry => entry.id == id)
  live has_attempts = @saved is some(entry) and history.has_attempts(entry)
  live revision = @draft.revision(@has_attempts)
  live rate = Rate.of(@draft.rate else 0)

  // A new trick is bound to be incomplete at first, so it isn't criticized until Save is pressed.
  live problem = if @has_tried_to_save or id is not none { @draft.problem() } else { none }

  fn save() {
    @has_tried_to_save = true
    finished = @revision else return
    if id is some(known) { library.revise(known, finished) } else { library.add(finished.trick) }
    on.close()
  }

  action cancel() {
    skip if running

    if not @has_work or await confirm_discarding() { await on.close() }
  }

  task guard_work {
    run while @has_work

    await router.ask_before_leaving(discard_question)
  }

  <dialog.AlertDialog class="editor" aria-label="Describe a trick" on.close={cancel()}>
    <form novalidate on.submit={if not @is_recording { save() }}>
      <h2>
        if id is none { "New trick" } else { "Edit trick" }
      </h2>
      <div class="about">
        <label>"Name" <input maxlength="40" autofocus value={edit @draft.name}/></label>
        <label>
          "Frames a second"
          <input inputmode="decimal" disabled={@is_recording} value={edit @draft.rate}/>
        </label>
      </div>
      if @is_recording and @rate is some(rate) {
        <Recorder
          rate={rate}
          on.done={(@draft.lines, @is_recording) = (value, false)}
          on.cancel={@is_recording = false}
        />
      } else {
        <Lines draft={edit @draft} at_fault={@problem?.line}/>
        <div class="row">
          <button
            type="button"
            disabled={@draft.lines.size >= most_steps}
            on.click={@draft.add_line()}
          >
            <Icon name={icons.plus}/>"Add an input"
          </button>
          <button type="button" disabled={@rate is none} on.click={@is_recording = true}>
            <Icon name={icons.circle_dot}/>"Record it instead"
          </button>
        </div>
        if @revision?.trick is some(trick) {
          <div class="preview"><Track trick={trick} attempt={blank(real(trick))}/></div>
        }
        <footer>
          if @problem is some(problem) { <Complaint problem={problem} draft={@draft}/> }
          if @revision?.trick is some(trick) { <Clashes trick={trick}/> }
          if @saved is some(before) and @revision is some(revision) {
            <Consequences before={before} original={original} after={before.saved_as(revision)}/>
          }
          <button type="button" on.click={cancel()}>"Cancel"</button>
          <button class="primary">"Save"</button>
        </footer>
      }
    </form>
  </dialog.AlertDialog>
}

fn confirm_discarding() -> Bool {
  await dialog.confirm(discard_question, accept: "Discard", decline: "Keep editing")
}

view Complaint(problem: Problem, draft: Draft) {
  live at = draft.lines.find_where(line => line.id == problem.line)

  <p class="danger" role="alert">
    "{@at.map(found => "Input {found + 1}: ") else ""}{problem.message}"
  </p>
}

view Clashes(trick: Trick) {
  live clashes = List.filled_by(trick.steps.size, at => clash_with(trick, at))

  if @clashes.any(clash => clash is not none) {
    <div class="clashes">
      for at, clash in @clashes key at {
        before = clash else continue
        <p class="warning">
          "{trick.steps[at].label} (input {at + 1}) is due no later than "
          "{trick.steps[before].label} (input {before + 1}) on the same key, "
          "so their cues can't be followed."
        </p>
      }
    </div>
  }
}

// `before` is what's saved now, and `original` is what was when the editor opened.
view Consequences(before: Entry, original: Draft, after: Entry) {
  live made = history.record_of(before).attempts.size

  if draft.from_entry(before) != original {
    <p class="warning">
      "This trick has been changed in another tab. Saving will replace those changes."
    </p>
  }
  if before.drilling?.drill is some(drill) and drill.stage != :passed and after.drilling is none {
    <p class="warning ends-drill">
      "Saving will end your drill of {before.trick.steps[drill.step].label} for good. "
      "It won't come back, even if you undo this edit."
    </p>
  }
  if @made > 0 and after.difference_from(before) is some(difference) {
    <p class="warning">
      "With these {difference.name}, "
      "the {@made.with_noun("attempt", "attempts")} that you've made won't count. "
      "Nothing is erased, in case you change them back."
    </p>
  }
}
