// The page's name, and the controls for choosing and managing tricks.
import icons { Icon }
import widgets/dialog
import widgets/menus
import ../history
import ../library
import ../practice
import ../rules/draft { Draft }
import ../sharing
import ../wording
import ./arena
import ./editor { Editor }

data Editing { id: Text?, original: Draft }

var editing: Editing? = none

pub view Toolbar() {
  <header class="top" on.pointerdown={practice.interrupt()}>
    <h1>
      <img src="/icon.svg" alt="" width="28" height="28"/>
      "Hitting the Frame Window"
    </h1>
    <menus.Select aria-label="Trick" class="picker">
      view label() {
        <b>{library.trick.name}</b>
        <small class="muted">{wording.rate(library.trick.rate)}</small>
      }
      for entry in library.entries {
        <menus.Option selected={entry.id == library.entry.id} on.click={open(entry.id)}>
          {entry.trick.name}
        </menus.Option>
      }
    </menus.Select>
    <button class="ghost" on.click={edit_trick(library.entry.id, draft.from_entry(library.entry))}>
      <Icon name={icons.pencil}/><span class="wordy">"Edit"</span>
    </button>
    <button class="ghost" on.click={edit_trick(none, draft.empty)}>
      <Icon name={icons.plus}/><span class="wordy">"New trick"</span>
    </button>
    <More/>
  </header>
  if @editing is some(current) {
    <Editor id={current.id} original={current.original} on.close={close_editor()}/>
  }
}

fn open(id: Str) {
  library.open(id)
  arena.focus()
}

fn edit_trick(id: Text?, original: Draft) {
  practice.interrupt()
  @editing = Editing { id, original }
}

fn close_editor() {
  @editing = none
  arena.focus()
}

view More() {
  <menus.Menu aria-label="More" class="ghost icon">
    view label() { <Icon name={icons.ellipsis}/> }
    <menus.MenuItem on.click={copy_link()}>"Copy a link to this trick"</menus.MenuItem>
    <menus.MenuItem on.click={erase_attempts()}>"Erase its attempts"</menus.MenuItem>
    <menus.MenuItem disabled={library.entries.size == 1} on.click={delete_trick()}>
      "Delete this trick"
    </menus.MenuItem>
  </menus.Menu>
}

fn copy_link() {
  sharing.copy_link()
  arena.focus()
}

action erase_attempts() {
  skip if running

  id = library.entry.id
  question = "Erase every attempt at “{library.trick.name}”?"
  detail = "That also erases its drill results, retests and fresh starts, "
    + "and the “before” of a drill that's under way."
  if await dialog.confirm(question, detail: detail, accept: "Erase", is_destructive: true) {
    history.erase(id)
  }

  arena.focus()
}

action delete_trick() {
  skip if running

  id = library.entry.id
  question = "Delete “{library.trick.name}” and its attempts?"
  if await dialog.confirm(question, accept: "Delete", is_destructive: true) {
    history.erase(id)
    library.remove(id)
  }

  arena.focus()
}
