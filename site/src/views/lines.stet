// A draft's inputs, which can be changed, removed and put in another order.
import extra/sortable { Sortable }
import ../controller
import ../keyboard
import ../rules/draft { Draft }
import ../rules/trick { Key }
import ./line_fields { LineFields }

// `at_fault` is the id of a line to mark as wrong.
pub view Lines(edit draft: Draft, at_fault: Int?) {
  // The line that's waiting for its key to be pressed.
  var listening: Int? = none

  fn choose_key(key: Key) {
    id = @listening.take()
    if edit @draft.lines.first_where(line => line.id == id) is some(line) { line.set_key(key) }
  }

  fn key_down(event: KeyEvent) {
    if event.in_text_field { @listening = none }
    if @listening is none { return }
    if event.key == "Escape" {
      event.prevent_default()
      @listening = none
    } else if keyboard.key_of(event) is some(key) and not event.repeat {
      event.prevent_default()
      choose_key(key)
    }
  }

  <div on.keydown={key_down(event)}>
    if @listening is not none { <controller.Listener on.down={choose_key(value.button)}/> }
    <Sortable
      items={@draft.lines}
      id={line => line.id}
      name={line => line.title()}
      label="The trick's inputs"
      by_handle_only
      on.move={value.apply(edit @draft.lines, line => line.id)}
    >
      view row(line) {
        at = @draft.lines.find_where(other => other.id == line.id) else return
        <LineFields
          line={edit @draft.lines[at]}
          earlier={@draft.lines[..at].list()}
          is_listening={@listening == line.id}
          is_at_fault={at_fault == line.id}
          on.listen={@listening = if value { line.id } else { none }}
          on.choose={choose_key(value)}
          on.remove={@draft.remove_line(line.id)}
        />
      }
    </Sortable>
  </div>
}
