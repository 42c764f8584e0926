// Keeps every attempt in the browser, each with the plan that it was judged by.
import json { Json }
import page
import storage
import ./library
import ./rules/attempt { Attempt }
import ./rules/record { Record }
import ./rules/shelf { Entry }
import ./rules/timing { fewest_inputs }

// The diagnosis goes by this many of the latest real attempts, since habits change with practice.
pub const recent_count = 30

data Logged { trick_id: Text, at: Moment, attempt: Attempt }
Logged is Json

live log = storage.records<Logged>("attempts")

live for_this_trick = logged_for(library.entry.id)

pub live all_time = Record(library.trick, @for_this_trick.map(logged => logged.attempt))
pub live recent = @all_time.latest(recent_count)
pub live weakest = if @recent.attempts.size >= fewest_inputs { @recent.weakest() } else { none }
pub live uncounted = @for_this_trick.size - @all_time.attempts.size

fn logged_for(trick_id: Str) -> List<Logged> {
  @log.all.values().filter(logged => logged.trick_id == trick_id).sorted_by(logged => logged.at)
}

// The record of any trick, whether or not it's the one that's open.
pub fn record_of(entry: Entry) -> Record {
  Record(entry.trick, logged_for(entry.id).map(logged => logged.attempt))
}

pub fn add(attempt: Attempt) {
  @log.set(page.uuid(), Logged { trick_id: library.entry.id, at: Clock.now(), attempt })
}

// Every attempt at this trick from that moment on, whether or not it was a real one.
pub fn since(began: Moment) -> List<Attempt> {
  @for_this_trick.filter(logged => logged.at > began).map(logged => logged.attempt)
}

pub fn erase(trick_id: Str) {
  for key in @log.all.keys() {
    if @log.all.get(key)?.trick_id == trick_id { @log.remove(key) }
  }
}
