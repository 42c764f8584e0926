// The dialog in which a trick is described.
import icons { Icon }
import extra/sortable { Sortable }
import widgets/dialog
import ../history
import ../keyboard
import ../library
import ../rules/draft { Draft, Line }
import ../rules/plan { is_real, real }
import ../rules/session { blank }
import ../rules/trick { Key, Trick, most_steps }
import ./line_fields { LineFields }
import ./track { Track }

// `id` is none for a new trick.
pub view Editor(id: Text?, original: Draft, on.close) {
  var draft = original
  var has_tried_to_save = false

  // The line that's waiting for its key to be pressed.
  var listening: Int? = none

  live finished = @draft.finished()
  live problem = @draft.problem()
  live shown_problem = if @has_tried_to_save or id is not none { @problem } else { none }

  fn save() {
    @has_tried_to_save = true
    library.put(id, @finished else return)
    on.close()
  }

  action cancel() {
    skip if running

    if @draft == original
        or await dialog.confirm(
          "Discard your changes?",
          accept: "Discard",
          decline: "Keep editing",
        ) {
      await on.close()
    }
  }

  fn choose_key(key: Key) {
    line_id = @listening.take()
    if edit @draft.lines.first_where(line => line.id == line_id) is some(line) { line.button = key }
  }

  fn key_down(event: KeyEvent) {
    if event.in_text_field { @listening = none }
    if @listening is none { return }
    if event.key == "Escape" {
      event.prevent_default()
      @listening = none
    } else if keyboard.key_of(event) is some(key) and not event.repeat {
      event.prevent_default()
      choose_key(key)
    }
  }

  <dialog.AlertDialog class="editor" aria-label="Describe a trick" on.close={cancel()}>
    <form novalidate on.submit={save()} on.keydown={key_down(event)}>
      <h2>
        if id is none { "New trick" } else { "Edit trick" }
      </h2>
      <div class="about">
        <label>"Name" <input maxlength="40" autofocus value={edit @draft.name}/></label>
        <label>"Frames a second" <input inputmode="decimal" value={edit @draft.rate}/></label>
      </div>
      <Sortable
        items={@draft.lines}
        id={line => line.id}
        name={line => line.title()}
        label="The trick's inputs"
        by_handle_only
        on.move={value.apply(edit @draft.lines, line => line.id)}
      >
        view row(line) {
          at = @draft.lines.find_where(other => other.id == line.id) else return
          <LineFields
            line={edit @draft.lines[at]}
            earlier={@draft.lines[..at].list()}
            is_listening={@listening == line.id}
            is_at_fault={@shown_problem?.line == line.id}
            on.listen={@listening = if value { line.id } else { none }}
            on.choose={choose_key(value)}
            on.remove={@draft.remove_line(line.id)}
          />
        }
      </Sortable>
      <div class="row">
        <button
          type="button"
          disabled={@draft.lines.size >= most_steps}
          on.click={@draft.add_line()}
        >
          <Icon name={icons.plus}/>"Add an input"
        </button>
      </div>
      if @finished is some(trick) {
        <div class="preview"><Track trick={trick} attempt={blank(real(trick))}/></div>
        if id is not none { <Consequence trick={trick}/> }
      }
      if @shown_problem is some(wrong) {
        at = @draft.lines.find_where(line => line.id == wrong.line)
        <p class="alert danger" role="alert">
          "{at.map(found => "Input {found + 1}: ") else ""}{wrong.message}"
        </p>
      }
      <footer>
        <button type="button" on.click={cancel()}>"Cancel"</button>
        <button class="primary">"Save"</button>
      </footer>
    </form>
  </dialog.AlertDialog>
}

view Consequence(trick: Trick) {
  live made = history.all_time.attempts.size

  if @made > 0 and not is_real(real(library.trick), trick) {
    <p class="alert warning">
      "With these timings, the {@made.with_noun("attempt", "attempts")} that you've made won't count. "
      "Nothing is erased, in case you change them back."
    </p>
  }
}
