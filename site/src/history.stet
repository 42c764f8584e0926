// Keeps every attempt in the browser, each with its trick's inputs and the plan it was judged by.
import json { Json }
import page
import storage
import ./library
import ./rules/attempt { Attempt }
import ./rules/plan { is_real }
import ./rules/ranking
import ./rules/record { Record }
import ./rules/shelf { Entry, Lineup }

// The diagnosis goes by this many of the latest real attempts, since habits change with practice.
pub const recent_count = 30

// An earlier version of the page saved no lineup.
data Logged { trick_id: Text, at: Moment, attempt: Attempt, lineup: Lineup? = none }
Logged is Json

live log = storage.records<Logged>("attempts")

live for_this_trick = logged_for(library.entry.id)

pub live all_time = record_from(library.entry, @for_this_trick)
pub live recent = @all_time.latest(recent_count)
pub live tallies = List.filled_by(library.trick.steps.size, step => @recent.tally(step))
pub live weakest = ranking.weakest(@tallies)
pub live uncounted = @for_this_trick.size - @all_time.attempts.size

fn logged_for(trick_id: Str) -> List<Logged> {
  @log.all.values().filter(logged => logged.trick_id == trick_id).sorted_by(logged => logged.at)
}

// The record of any trick, whether or not it's the one that's open.
pub fn record_of(entry: Entry) -> Record { record_from(entry, logged_for(entry.id)) }

fn record_from(entry: Entry, all: [Logged]) -> Record {
  claim result.attempts
    == all.filter(it => entry.counts(it.attempt.plan, it.lineup)).map(it => it.attempt)

  proof filters_in_turn(entry, all)
  Record(entry.trick, all.filter(it => entry.has_inputs(it.lineup)).map(it => it.attempt))
}

proof fn filters_in_turn(entry: Entry, all: [Logged]) {
  claim all
      .filter(it => entry.has_inputs(it.lineup))
      .map(it => it.attempt)
      .filter(attempt => is_real(attempt.plan, entry.trick))
    == all.filter(it => entry.counts(it.attempt.plan, it.lineup)).map(it => it.attempt)

  if all.size > 0 { filters_in_turn(entry, all[..all.size - 1]) }
}

pub fn add(attempt: Attempt) {
  lineup = library.entry.lineup()
  @log.set(page.uuid(), Logged { trick_id: library.entry.id, at: Clock.now(), attempt, lineup })
}

// Every attempt at this trick from that moment on, whether or not it was a real one.
pub fn since(began: Moment) -> List<Attempt> {
  @for_this_trick.filter(logged => logged.at > began).map(logged => logged.attempt)
}

pub fn erase(trick_id: Str) {
  for key in @log.all.keys() {
    if @log.all.get(key)?.trick_id == trick_id { @log.remove(key) }
  }
}
