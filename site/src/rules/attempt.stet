// Judges one attempt at a plan.
import json { Json }
import ./frames { Fine, Micros, fine_per_frame, to_fine, whole_frames }
import ./plan { Plan }

// The time since an attempt began. The longest trick takes under five hours, even at half speed.
const day: Micros = 86_400_000_000
pub type Elapsed = Int where -day <= it <= day

// `times` says when each step came, and is none if it never did.
pub data Attempt { plan: Plan, times: List<Elapsed?> } where times.size == plan.roles.size
Attempt is Json

// An attempt in which nothing has come yet.
pub fn blank(plan: Plan) -> Attempt { Attempt { plan, times: List.filled(plan.roles.size, none) } }

// Early and late hold how many frames outside its window an input was. A step is missed if it never
// came. It's unjudged if it wasn't asked for, or if the fault was another step's.
pub type Verdict = hit | early(Int) | late(Int) | missed | unjudged

pub fn Verdict.is_fault(self) -> Bool {
  claim result == (self != :hit and self != :unjudged)

  self is :early(_) | :late(_) | :missed
}

// The time from a step's own reference input to the step, if both have come.
pub fn Attempt.gap(self, at: Size) -> Micros? {
  link = try @plan.link(at)
  (try @times[at]) - (try @times[link.reference])
}

// The frame on which a step came, counting from its reference input.
pub fn Attempt.frame(self, at: Size) -> Int? { whole_frames(try @gap(at), @plan.pace()) }

// How far a step came from the middle of its window. It's negative if that was early.
pub fn Attempt.offset(self, at: Size) -> Fine? {
  require at < @times.size
  claim never panics

  // It's right to a thousandth of a frame. The unit here is a frame over 10 billion.
  claim if @plan.roles[at] is :timed(link)
      and @times[at] is some(came)
      and @times[link.reference] is some(began) {
    middle = (link.window.earliest + link.window.latest) * 5_000_000_000
    result is some(offset)
      and 0 <= (came - began) * @plan.pace().units - middle - offset * 10_000_000 < 10_000_000
  } else {
    result is none
  }

  // An input is never plotted on one side of a window's edge and judged on the other.
  claim if @plan.roles[at] is :timed(link) {
    half = (link.window.latest - link.window.earliest + 1) * 500
    match @verdict(at) {
      :hit => result is some(offset) and -half <= offset < half
      :early(_) => result is some(offset) and offset < -half
      :late(_) => result is some(offset) and offset >= half
      :missed | :unjudged => result is none
    }
  }

  to_fine(try @gap(at), @plan.pace()) - (try @plan.link(at)).window.middle()
}

// Whether a step was done as the plan asks.
fn Attempt.is_done(self, at: Size) -> Bool {
  require at < @times.size
  claim never panics
  claim if @plan.roles[at] == :left_out { result }
  claim if @plan.roles[at] == :untimed { result == (@times[at] is not none) }

  match @plan.roles[at] {
    :left_out => true
    :untimed => @times[at] is not none
    :timed(link) => link.window.allows(@frame(at) else return false)
  }
}

// A mistake is made when its step is due, or as much sooner as its input was early.
fn Attempt.time_of_mistake(self, at: Size) -> i128 {
  require at < @times.size
  claim never panics
  claim result
    == if @plan.link(at) is some(link) and @frame(at) is some(frame) {
      min(@plan.due(at), @plan.due(link.reference) + frame * 1000)
    } else {
      @plan.due(at)
    }

  due = @plan.due(at)
  (some(link), some(frame)) = (@plan.link(at), @frame(at)) else return due
  due + min(frame * fine_per_frame - link.window.middle(), 0)
}

// The step that went wrong first, by time and not by the list. A tie goes to the one listed first.
fn Attempt.first_mistake(self) -> Size? {
  claim never panics
  claim match result {
    none => every at in 0..@times.size { @is_done(at) }
    some(first) =>
      first < @times.size and not @is_done(first) and @is_first_among(@times.size, first)
  }

  var found: Size? = none
  for at in 0..@times.size {
    if @is_done(at) { continue }
    if found is not some(first) or @time_of_mistake(at) < @time_of_mistake(first) { found = at }
  }

  found
}

// Whether no mistake among this many steps was made before this one's.
spec fn Attempt.is_first_among(self, count: Size, first: Size) -> Bool {
  every other in 0..count {
    @is_done(other)
      or @time_of_mistake(first) < @time_of_mistake(other)
      or (@time_of_mistake(first) == @time_of_mistake(other) and first <= other)
  }
}

pub fn Attempt.verdict(self, at: Size) -> Verdict {
  require at < @times.size
  claim never panics
  claim (result == :hit) == (@plan.includes(at) and @is_done(at))

  // An input is judged by the whole frames since its own reference input, and by nothing else.
  claim if @plan.roles[at] is :timed(link)
      and @times[at] is some(came)
      and @times[link.reference] is some(began) {
    frame = whole_frames(came - began, @plan.pace())
    match result {
      :hit => link.window.earliest <= frame <= link.window.latest
      :early(frames) => frames > 0 and frame + frames == link.window.earliest
      :late(frames) => frames > 0 and frame - frames == link.window.latest
      :missed | :unjudged => false
    }
  }

  // An input that never came is blamed just when it's the first thing to go wrong. Stopping after a
  // mistake isn't a second mistake.
  claim if @plan.includes(at) and @times[at] is none {
    result == if @is_first_among(@times.size, at) { :missed } else { :unjudged }
  }

  claim if result == :missed { @times[at] is none }

  // However they're listed, no step is blamed for not coming after one due sooner went wrong.
  claim if result == :missed {
    every other in 0..@times.size { @is_done(other) or @plan.due(other) >= @plan.due(at) }
  }

  // Nothing is blamed that wasn't asked for.
  claim if not @plan.includes(at) { result == :unjudged }

  // Nothing is blamed for the absence of its reference input.
  claim if @plan.roles[at] is :timed(link) and @times[link.reference] is none {
    result == :unjudged
  }

  if not @plan.includes(at) { return :unjudged }
  if @times[at] is none {
    // People stop once an attempt has gone wrong, and what they then leave out isn't a new fault.
    return if @first_mistake() == at { :missed } else { :unjudged }
  }

  window = (@plan.link(at) else return :hit).window
  frame = @frame(at) else return :unjudged
  if frame < window.earliest { return :early(window.earliest - frame) }
  if frame > window.latest { return :late(frame - window.latest) }
  :hit
}

// Whether an attempt got as far as a step, and so says something about its link.
pub fn Attempt.reaches(self, at: Size) -> Bool {
  require at < @times.size
  claim result == (@verdict(at) == :hit or @verdict(at).is_fault())

  @verdict(at) != :unjudged
}

pub fn Attempt.is_landed(self) -> Bool {
  claim never panics
  claim result == every at in 0..@times.size { not @plan.includes(at) or @verdict(at) == :hit }

  every at in 0..@times.size { @is_done(at) }
}

// The steps that are to blame, in order.
pub fn Attempt.faults(self) -> List<Size> {
  claim never panics
  claim every at in result { at < @times.size and @verdict(at).is_fault() }
  claim every at in 0..@times.size { result.has(at) == @verdict(at).is_fault() }
  claim every i in 1..result.size { result[i - 1] < result[i] }

  // No attempt fails without a step to blame, and none that lands has one.
  claim result.is_empty() == @is_landed()

  var found = List<Size>()
  for at in 0..@times.size {
    if @verdict(at).is_fault() { found.push(at) }
  }

  found
}

// One late press isn't blamed twice. If a reference input is delayed, and the input that follows it
// keeps its rhythm, that one's verdict stays the same, whatever happens to all the others.
pub proof fn a_delay_is_not_passed_on(steady: Attempt, delayed: Attempt, at: Size, delay: i32) {
  require steady.plan == delayed.plan and at < steady.times.size

  claim if steady.plan.link(at) is some(link)
      and steady.times[at] is some(came)
      and steady.times[link.reference] is some(began)
      and delayed.times[at] == came + delay
      and delayed.times[link.reference] == began + delay {
    delayed.verdict(at) == steady.verdict(at)
  }
}
