// Keeps every attempt in the browser, each with its trick's inputs and the plan it was judged by.
// It also keeps when each drill was begun and passed. Results are worked out from the two.
import json { Json }
import page
import storage
import ./library
import ./rules/attempt { Attempt }
import ./rules/entry { Drilling, Entry, Lineup }
import ./rules/fresh_start { Span, made_by, moment_after, own_attempts, recent_count }
import ./rules/plan { Plan, is_real, real }
import ./rules/ranking
import ./rules/record { Record }
import ./rules/retest { Comparison, compare }

// An earlier version of the page saved no lineup.
data Logged { trick_id: Text, at: Moment, attempt: Attempt, lineup: Lineup? = none }
Logged is Json

// `at` puts it in order, and `date` is what the clock said. `erased` is the Drilling's.
data Pass { at: Moment, date: Moment, erased: Size = 0 }
Pass is Json

// `lineup` and `plan` are the whole trick's, so that a drill is set aside with its attempts.
data Drilled { trick_id: Text, lineup: Lineup, plan: Plan, step: Size, began: Moment, pass: Pass? }
  where 0 < step < plan.roles.size and began <= (pass?.at else began)

Drilled is Json

// The attempts that count for a trick, and when each of them was made.
type Counted { record: Record, made_at: List<Moment> }
  claim @made_at.size == @record.attempts.size

// `attempts` is how many the drill took.
pub data DrillResult { step: Size, date: Moment, attempts: Size, comparison: Comparison }

live log = storage.records<Logged>("attempts")
live drill_log = storage.records<Drilled>("drills")

live for_this_trick = logged_for(library.entry.id)
live counted = counted_in(library.entry, @for_this_trick)

pub live all_time = @counted.record
pub live recent = @all_time.latest(recent_count)
pub live uncounted = @for_this_trick.size - @all_time.attempts.size
pub live has_slowed = @for_this_trick.any(logged => logged.attempt.plan.speed != :full)

live drills = drills_of(library.entry)

live spans = @drills.map(drill => Span {
  step: drill.step,
  began: made_by(drill.began, @counted.made_at),
  passed: drill.pass.map(pass => made_by(pass.at, @counted.made_at)),
})

// For each step, the attempts that its link's figures go by.
pub live own = List.filled_by(
  library.trick.steps.size,
  step => own_attempts(step, @spans, @all_time, @all_time.attempts.size),
)

pub live tallies = List.filled_by(@own.size, step => @own[step].tally(step))
pub live weakest = ranking.weakest(@tallies)

// The links whose fresh starts still leave out some of the recent attempts.
pub live restarted = List
  .filled_by(@own.size, step => Size(step))
  .filter(step => @own[step].attempts.size < @recent.attempts.size)

// These are newest first. They'd be wrong without the attempts, so they wait for those.
pub live results: List<DrillResult> = if @log.is_loading { [] } else { all_results() }

fn all_results() -> List<DrillResult> {
  logged_at = @for_this_trick.map(logged => logged.at)
  var found = List<DrillResult>()
  for at, drill in reverse @drills {
    pass = drill.pass else continue
    attempts = made_by(pass.at, logged_at) - made_by(drill.began, logged_at) + pass.erased
    comparison = compare(at, @spans, @all_time)
    found.push(DrillResult { step: drill.step, date: pass.date, attempts, comparison })
  }

  found
}

fn logged_for(trick_id: Str) -> List<Logged> {
  @log.all.values().filter(logged => logged.trick_id == trick_id).sorted_by(logged => logged.at)
}

// The record of any trick, whether or not it's the one that's open.
pub fn record_of(entry: Entry) -> Record { counted_in(entry, logged_for(entry.id)).record }

// Whether any attempt counts for a trick. Until they've been loaded, it's safer to say so.
pub fn has_attempts(entry: Entry) -> Bool {
  @log.is_loading or not record_of(entry).attempts.is_empty()
}

fn counted_in(entry: Entry, all: [Logged]) -> Counted {
  spec counting = all.filter(it => entry.counts(it.attempt.plan, it.lineup))
  claim result.record.attempts == counting.map(it => it.attempt)
  claim result.made_at == counting.map(it => it.at)

  var record = Record(entry.trick, []), made_at = List<Moment>()
  for it in all {
    if entry.has_inputs(it.lineup) and record.add(it.attempt) { made_at.push(it.at) }
  }

  Counted { record, made_at }
}

fn drilled_for(trick_id: Str) -> List<Drilled> {
  @drill_log.all.values().filter(it => it.trick_id == trick_id).sorted_by(it => it.began)
}

// The drills of the trick as it is now, in the order in which they began.
fn drills_of(entry: Entry) -> List<Drilled> {
  lineup = entry.lineup()
  drilled_for(entry.id).filter(it => it.lineup == lineup and is_real(it.plan, entry.trick))
}

// Attempts and drills are put in order by their moments, so each has to be later than the last,
// even if that has been set aside.
pub fn next_moment() -> Moment {
  latest = [
    @for_this_trick.last()?.at,
    drilled_for(library.entry.id).last().map(drill => drill.pass?.at else drill.began),
    library.entry.drilling?.began,
  ]
  moment_after(latest.filter_map(moment => moment), Clock.now())
}

pub fn add(attempt: Attempt) {
  lineup = library.entry.lineup()
  @log.set(page.uuid(), Logged { trick_id: library.entry.id, at: next_moment(), attempt, lineup })
}

pub fn note_start(drilling: Drilling) { save_drill(drilling, none) }

pub fn note_pass(drilling: Drilling) {
  save_drill(drilling, Pass { at: next_moment(), date: Clock.now(), erased: drilling.erased })
}

// This doesn't need the drill's start to have been noted, which an earlier version didn't do.
fn save_drill(drilling: Drilling, pass: Pass?) {
  (trick_id, began) = (library.entry.id, drilling.began)
  (lineup, plan) = (library.entry.lineup(), real(library.trick))
  drilled = Drilled { trick_id, lineup, plan, step: drilling.drill.step, began, pass }
  @drill_log.set("{trick_id}-{began.ms()}", drilled)
}

// Every attempt at this trick from that moment on, whether or not it was a real one.
pub fn since(began: Moment) -> List<Attempt> {
  @for_this_trick.filter(logged => logged.at > began).map(logged => logged.attempt)
}

pub fn erase(trick_id: Str) {
  if library.entries.first_where(entry => entry.id == trick_id)?.drilling is some(drilling) {
    library.count_erased(trick_id, logged_for(trick_id).count(logged => logged.at > drilling.began))
  }

  for key in @log.all.keys() {
    if @log.all.get(key)?.trick_id == trick_id { @log.remove(key) }
  }

  for key in @drill_log.all.keys() {
    if @drill_log.all.get(key)?.trick_id == trick_id { @drill_log.remove(key) }
  }
}
