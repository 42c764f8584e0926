// The page's name, and the controls for choosing and managing tricks.
import icons { Icon }
import widgets/dialog
import widgets/menus
import ../history
import ../library
import ../practice
import ../rules/draft { Draft }
import ../sharing
import ../wording
import ./arena
import ./editor { Editor }

data Editing { id: Text?, original: Draft }

var editing: Editing? = none

pub view Toolbar() {
  <header class="top" on.pointerdown={practice.interrupt()}>
    <h1>
      <svg viewBox="0 0 32 20" aria-hidden="true">
        <rect x="0" y="3" width="6" height="14" rx="1.5" fill="#55c2ff" opacity=".55"/>
        <rect x="9" y="0" width="14" height="20" rx="3" fill="#a08fff"/>
        <circle cx="16" cy="10" r="3.5" fill="#131416"/>
        <rect x="26" y="3" width="6" height="14" rx="1.5" fill="#ffa552" opacity=".55"/>
      </svg>
      "Hitting the Frame Window"
    </h1>
    <menus.Select aria-label="Trick" class="picker">
      view label() {
        <b>{library.trick.name}</b>
        <small class="muted">{wording.rate(library.trick.rate)}</small>
      }
      for entry in library.entries {
        <menus.Option selected={entry.id == library.entry.id} on.click={open(entry.id)}>
          {entry.trick.name}
        </menus.Option>
      }
    </menus.Select>
    <button class="ghost" on.click={edit_trick(library.entry.id, draft.from_trick(library.trick))}>
      <Icon name={icons.pencil}/>"Edit"
    </button>
    <button class="ghost" on.click={edit_trick(none, draft.empty)}>
      <Icon name={icons.plus}/>"New trick"
    </button>
    <More/>
  </header>
  if @editing is some(current) {
    <Editor id={current.id} original={current.original} on.close={close_editor()}/>
  }
}

fn open(id: Str) {
  library.open(id)
  arena.focus()
}

fn edit_trick(id: Text?, original: Draft) {
  practice.interrupt()
  @editing = Editing { id, original }
}

fn close_editor() {
  @editing = none
  arena.focus()
}

view More() {
  <menus.Menu aria-label="More" class="ghost icon">
    view label() { <Icon name={icons.ellipsis}/> }
    <menus.MenuItem on.click={sharing.copy_link()}>"Copy a link to this trick"</menus.MenuItem>
    <menus.MenuItem on.click={erase_attempts()}>"Erase its attempts"</menus.MenuItem>
    <menus.MenuItem disabled={library.entries.size == 1} on.click={delete_trick()}>
      "Delete this trick"
    </menus.MenuItem>
  </menus.Menu>
}

action erase_attempts() {
  skip if running

  id = library.entry.id
  question = "Erase every attempt at “{library.trick.name}”?"
  if await dialog.confirm(question, accept: "Erase", is_destructive: true) { history.erase(id) }
  arena.focus()
}

action delete_trick() {
  skip if running

  id = library.entry.id
  question = "Delete “{library.trick.name}” and its attempts?"
  if await dialog.confirm(question, accept: "Delete", is_destructive: true) {
    history.erase(id)
    library.remove(id)
  }

  arena.focus()
}
