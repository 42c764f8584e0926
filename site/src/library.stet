// Keeps the shelf of tricks in the browser.
import storage
import ./rules/shelf

live saved = storage.slot("shelf", shelf.starter)

pub live entries = @saved.value.entries
pub live entry = @saved.value.open_entry()
pub live trick = @entry.trick

pub fn open(id: Str) { @saved.change(it => it.open_id = id) }
