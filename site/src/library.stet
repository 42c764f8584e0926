// Keeps the shelf of tricks in the browser.
import page
import storage
import ./rules/attempt { Attempt }
import ./rules/entry { Drilling, Revision }
import ./rules/frames { Speed }
import ./rules/shelf
import ./rules/trick { Trick }

live saved = storage.slot("shelf", shelf.starter)

pub live entries = @saved.value.entries
pub live entry = @saved.value.open_entry()
pub live trick = @entry.trick
pub live drill = @entry.drilling?.drill

pub fn open(id: Str) { @saved.change(it => it.open_id = id) }

pub fn add(described: Trick) {
  id = page.uuid()
  @saved.change(it => it.add(id, described))
}

pub fn revise(id: Str, revision: Revision) { @saved.change(it => it.revise(id, revision)) }

pub fn set_speed(speed: Speed) {
  id = @entry.id
  @saved.change(it => it.set_speed(id, speed))
}

pub fn has_stages_to_lose() -> Bool { @drill is some(running) and running.has_stages_to_lose() }

pub fn start_drill(drilling: Drilling) { set_drilling(drilling) }

pub fn end_drill() { set_drilling(none) }

fn set_drilling(drilling: Drilling?) {
  id = @entry.id
  @saved.change(it => it.change(id, entry => entry.drilling = copy drilling))
}

pub fn count_in_drill(attempt: Attempt) {
  if @drill is none { return }
  id = @entry.id
  @saved.change(it => it.change(id, entry => entry.count(attempt)))
}

pub fn count_erased(id: Str, count: Size) {
  @saved.change(it => it.change(id, entry => if edit entry.drilling is some(drilling) {
    drilling.erased += count
  }))
}

pub fn remove(id: Str) { @saved.change(it => it.remove(id)) }
