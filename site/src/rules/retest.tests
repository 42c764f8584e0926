import ./helpers { abc, played }
import ./plan { real }

// These are the links of `abc`.
const b = 1
const c = 2

type Play = clean | c_late | b_late | b_late_and_stops | b_and_stops

fn attempt_for(play: Play) -> Attempt {
  played(real(abc), match play {
    :clean => [0, 22, 33]
    :c_late => [0, 22, 36]
    :b_late => [0, 28, 39]
    :b_late_and_stops => [0, 28, none]
    :b_and_stops => [0, 22, none]
  })
}

fn attempts_for(runs: [(Size, Play)]) -> List<Attempt> {
  runs.flat_map(((times, play)) => List.filled(times, attempt_for(play)))
}

// Three clean attempts pass a drill of C between these.
fn around_a_drill(earlier: [(Size, Play)], later: [(Size, Play)]) -> Comparison {
  began = attempts_for(earlier).size
  log = attempts_for(earlier) + attempts_for([(3, :clean)]) + attempts_for(later)
  compare(0, [Span { step: c, began, passed: began + 3 }], Record(abc, log))
}

test "it's better if the share of failures has at least halved" {
  earlier: List<(Size, Play)> = [(12, :c_late), (18, :clean)]
  expect around_a_drill(earlier, [(4, :c_late), (15, :clean)]).standing == :under_way
  expect around_a_drill(earlier, [(4, :c_late), (16, :clean)]).standing == :better
  expect around_a_drill(earlier, [(5, :c_late), (15, :clean)]).standing == :no_clear_gain
}

test "it isn't better with under five attempts before, or no failures" {
  expect around_a_drill([(4, :c_late)], [(20, :clean)]).standing == :too_few
  expect around_a_drill([(4, :c_late), (9, :b_late_and_stops)], [(20, :clean)]).standing == :too_few
  expect around_a_drill([(5, :c_late)], [(20, :clean)]).standing == :better
  expect around_a_drill([(30, :clean)], [(20, :clean)]).standing == :no_clear_gain
}

test "attempts that didn't reach the link aren't made up for by older ones" {
  found = around_a_drill([(9, :clean), (20, :c_late), (10, :b_late_and_stops)], [])
  expect (found.before.failed, found.before.made) == (20, 20)
}

test "a retest that's drilled again just before its pass is empty" {
  drills = [Span { step: c, began: 0, passed: 3 }, Span { step: c, began: 2, passed: none }]
  found = compare(0, drills, Record(abc, attempts_for([(9, :clean)])))
  expect found.after.made == 0 and found.standing == :cut_short
}

// The model goes through events one by one, in the order in which they happen. It keeps what each
// link did in each attempt, which is none if it wasn't reached, and otherwise whether it failed.
type Times = Int where 1 <= it <= 24
type Event = plays(Play, Times) | begins(is_b: Bool) | passes | drills(is_b: Bool)

data Kept { at: Size, step: Size, before: List<Bool>, after: List<Bool> = [], is_cut: Bool = false }

data Model {
  own: List<List<Bool?>> = [[], [], []],
  running: Kept? = none,
  results: List<Kept> = [],
}

table did_fail(play: Play, step: Size) -> Bool? {
  :b_late or :b_late_and_stops | 1 => true
  :b_late_and_stops            | 2 => none
  :c_late or :b_and_stops      | 2 => true
  _                            | _ => false
}

fn Model.play(edit self, play: Play) {
  for step in [b, c] {
    @own[step].push(did_fail(play, step))
    if @own[step].size > 30 { _ = @own[step].remove(0) }
  }

  for edit kept in @results {
    failed = did_fail(play, kept.step) else continue
    if kept.after.size < 20 and not kept.is_cut { kept.after.push(failed) }
  }
}

fn Model.begin(edit self, at: Size, step: Size) {
  @running = Kept { at, step, before: @own[step].filter_map(failed => failed) }
  for edit kept in @results {
    if kept.step == step and kept.after.size < 20 { kept.is_cut = true }
  }
}

fn Model.pass(edit self) {
  kept = @running.take() else return
  @own[kept.step].clear()
  @results.push(kept)
}

fn Kept.standing(self) -> Standing {
  if @is_cut { return :cut_short }
  if @after.size < 20 { return :under_way }
  if @before.size < 5 { return :too_few }
  (then, now) = (@before.count(failed => failed), @after.count(failed => failed))
  if then > 0 and now * @before.size <= 10 * then { :better } else { :no_clear_gain }
}

test "fresh starts and results agree with a model, through any play and drills" (
  events: List<Event>,
) {
  set_time_limit(120s)
  var model = Model {}, log = List<Attempt>(), drills = List<Span>()
  for event in events {
    if event is :plays(play, times) {
      for _ in 0..times { model.play(play) }
      log.append(attempts_for([(times, play)]))
    }

    if event is :begins(is_b) | :drills(is_b) {
      model.begin(drills.size, if is_b { b } else { c })
      drills.push(Span { step: if is_b { b } else { c }, began: log.size, passed: none })
    }

    if event is :passes | :drills(_) and model.running is not none {
      model.play(:clean)
      model.pass()
      log.push(attempt_for(:clean))
      drills[drills.size - 1].passed = log.size
    }
  }

  record = Record(abc, log)
  for step in [b, c] {
    tally = own_attempts(step, drills, record, log.size).tally(step)
    expect (tally.failed, tally.made)
      == (model.own[step].count(failed => failed == true), model.own[step].size)
  }

  for kept in model.results {
    found = compare(kept.at, drills, record)
    expect (found.before.failed, found.before.made)
      == (kept.before.count(failed => failed), kept.before.size)
    expect (found.after.failed, found.after.made)
      == (kept.after.count(failed => failed), kept.after.size)
    expect found.standing == kept.standing()
  }
}
