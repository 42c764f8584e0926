import ./attempt { blank }
import ./false_start { is_false_start }
import ./frames { FrameWindow, Rate, Speed, to_micros }
import ./helpers { a_then, after, chord, chord_and_more, micros, press, release }
import ./keys { Keys }
import ./plan { real }
import ./samples { ledge_skip, slide_cancel, triple_hop }
import ./stage { Stage, plan_for }
import ./timeline { Cue }
import ./trick { Edge, Key, Link, Step, has_its_press, last_use_of_key, most_steps }

// Gives these to a new session in turn, and returns the attempts that it hands over.
fn attempts_from(
  strokes: [Stroke],
  trick: Trick,
  asked: Plan,
  then_waits: Bool = true,
) -> List<Attempt> {
  var session = Session(), attempts = List<Attempt>()
  for stroke in strokes {
    if session.end_before(stroke) is some(ended) { attempts.push(ended) }
    if session.hear(stroke, trick, asked) is some(ended) { attempts.push(ended) }
  }

  if then_waits and session.time_out(micros(100_000)) is some(ended) { attempts.push(ended) }
  attempts
}

// Plays a script such as "0+KeyX 5-KeyX", which presses X on frame 0 and lets go on frame 5.
fn perform(trick: Trick, script: Str) -> List<Attempt> {
  var keys = Keys(), strokes = List<Stroke>()
  for word in script.words() {
    is_press = word.has('+')
    (frame, code) = word.cut(if is_press { '+' } else { '-' })
    at = micros(frame.to_int() else panic("a word begins with its frame"))
    key = code else panic("a word ends with its key")
    strokes.push(
      (if is_press { keys.down(key, at, false) } else { keys.up(key, at) }) else continue
    )
  }

  attempts_from(strokes, trick, real(trick))
}

// The frame of each link of each attempt, from its own reference.
fn frames_of(trick: Trick, script: Str) -> List<List<Int?>> {
  perform(trick, script)
    .map(attempt => List.filled_by(trick.steps.size - 1, at => attempt.frame(at + 1)))
}

test "an attempt begins with the first key, and ends with the last input" {
  script = "10+KeyC 20-KeyC 60+ArrowRight 90+KeyX 102-KeyX 120+KeyC 141+KeyX 150-KeyX"
  expect frames_of(ledge_skip, script) == [[30, 12, 30, 21]]
}

test "holding the key doesn't make the second and third hops" {
  attempts = perform(triple_hop, "0+Space 30+Space 66+Space")
  expect attempts.size == 1 and is_false_start(attempts[0], triple_hop)
  expect frames_of(triple_hop, "0+Space 5-Space 30+Space 35-Space 66+Space") == [[15, 18]]
}

test "mashing doesn't help, since the first press is the one that's judged" {
  script = "0+ArrowRight 30+KeyX 42-KeyX 54+KeyC 57-KeyC 60+KeyC 81+KeyX"
  expect frames_of(ledge_skip, script) == [[30, 12, 24, 27]]
}

test "an input is waited for until half a second after its own window" {
  late_jump = "0+ArrowRight 63+KeyX 75-KeyX 93+KeyC"
  expect frames_of(ledge_skip, "{late_jump} 146+KeyX") == [[63, 12, 30, 53]]
  expect frames_of(ledge_skip, "{late_jump} 147+KeyX") == [[63, 12, 30, none]]
}

test "the wait is three seconds just until the attempt is a real try" {
  trick = a_then([press("B", after(0, 10, 12)), press("C", after(0, 10, 12))])
  expect frames_of(trick, "0+KeyA 192+KeyB") == [[192, none]]
  expect frames_of(trick, "0+KeyA 193+KeyB") == [[none, none]]
  expect frames_of(trick, "0+KeyA 57+KeyB 58+KeyC") == [[57, none]]

  // A release that isn't due next leaves it at three seconds.
  expect frames_of(slide_cancel, "0+ArrowDown 5-ArrowDown 202+KeyC") == [[202, -197, none]]
}

test "the first key is only waited for half a second" {
  trick = a_then([press("A", after(0, 28, 32))])
  expect frames_of(trick, "0+KeyA 5-KeyA 62+KeyA") == [[62]]
  expect frames_of(trick, "0+KeyA 5-KeyA 63+KeyA") == [[none], [none]]
}

test "a release that's due together with another input is next only if it's listed first" {
  (let_go, other) = (release("A", after(0, 9, 13)), press("B", after(0, 10, 12)))
  for (trick, is_stray) in [(a_then([let_go, other]), false), (a_then([other, let_go]), true)] {
    expect is_false_start(perform(trick, "0+KeyA 5-KeyA")[0], trick) == is_stray
  }
}

test "pressing the first key afresh ends one attempt and begins the next" {
  script = "0+ArrowRight 10+KeyX 12-KeyX 14-ArrowRight 20+ArrowRight 50+KeyX"
  expect frames_of(ledge_skip, script) == [[10, 2, none, none], [30, none, none, none]]
}

test "a press just before the first key is judged, and one from long before isn't" {
  expect frames_of(chord, "10+KeyB 10+KeyA") == [[0]]
  expect frames_of(chord, "8+KeyB 10+KeyA") == [[-2]]
  expect frames_of(chord, "0+KeyB 10+KeyA") == [[none]]
}

test "a key that's still held from one attempt isn't a press in the next" {
  expect frames_of(chord, "0+KeyB 1+KeyA 2-KeyA 3+KeyA") == [[-1], [none]]
  expect frames_of(chord, "0+KeyA 1+KeyB 2-KeyA 3+KeyA") == [[1], [none]]
}

test "a press just before a fresh start is judged, though the attempt before was still going" {
  trick = Trick { ..chord, steps: chord.steps + [press("C", after(1, 58, 62))] }
  given_up = "0+KeyA 5+KeyB 10-KeyA 10-KeyB"
  expect frames_of(trick, "{given_up} 30+KeyB 30+KeyA 90+KeyC") == [[5, none], [0, 60]]

  // Here the first attempt runs out of time between the two keys.
  expect frames_of(trick, "{given_up} 96+KeyB 99+KeyA 156+KeyC") == [[5, none], [-3, 60]]
}

test "a late press stays with the old attempt if it's let go, or is over 120 ms too soon" {
  tap = "0+KeyA 5-KeyA"
  expect frames_of(chord_and_more, "{tap} 24+KeyB 31+KeyA") == [[none, none], [-7, none]]
  expect frames_of(chord_and_more, "{tap} 24+KeyB 32+KeyA") == [[24, none], [none, none]]
  expect frames_of(chord_and_more, "{tap} 24+KeyB 25-KeyB 26+KeyA") == [[24, none], [none, none]]
  expect frames_of(chord, "0+KeyA 5-KeyA 24+KeyB 25-KeyB 26+KeyB 26+KeyA") == [[24], [0]]
}

test "a late press stays with the old attempt unless its window opens with the first input" {
  almost = a_then([press("B", after(0, 1, 2))])
  expect frames_of(almost, "0+KeyA 5-KeyA 24+KeyB 24+KeyA") == [[24], [none]]
  later = a_then([press("B", after(0, 10, 12)), press("C", after(1, 0, 1))])
  expect frames_of(later, "0+KeyA 5-KeyA 11+KeyB 24+KeyC 24+KeyA") == [[11, 13], [none, none]]
}

test "each of a chord's keys goes to the new attempt, and a real try before it still counts" {
  triad = a_then([press("B", after(0, 0, 1)), press("C", after(0, 0, 1))])
  start = each(24, 90)
  expect frames_of(triad, "0+KeyA 5-KeyA {start}+KeyB {start}+KeyC {start}+KeyA")
    == [[none, none], [0, 0]]
  expect frames_of(triad, "0+KeyA 0+KeyC 5-KeyA 5-KeyC 24+KeyB 24+KeyA 24+KeyC")
    == [[none, 0], [0, 0]]

  // The wait for a verdict gives the other inputs no more time.
  expect frames_of(triad, "0+KeyA 5-KeyA 90+KeyB 91+KeyC") == [[90, none]]
}

test "a chord of three lands after a lone tap in any order, whichever key its third is timed from" {
  triad = a_then([press("B", after(0, 0, 2)), press("C", after(each(0, 1), 0, 2))])
  start = each(12, 24, 60, 180, 240)
  var script = "0+KeyA 5-KeyA"
  for letter in each("ABC", "ACB", "BAC", "BCA", "CAB", "CBA").chars {
    script.add(" {start}+Key{letter}")
  }

  tries = perform(triad, script).filter(attempt => not is_false_start(attempt, triad))
  expect tries.map(attempt => attempt.is_landed()) == [true]
}

test "a chord after a lone tap starts afresh, though the trick has the first key again" {
  trick = a_then([press("B", after(0, 0, 1)), press("A", after(1, 20, 22))])
  expect frames_of(trick, "0+KeyA 5-KeyA 60+KeyB 60+KeyA 65-KeyA 81+KeyA")
    == [[none, none], [0, 21]]
}

table Button | code: Str {
  right      | "ArrowRight"
  x          | "KeyX"
  c          | "KeyC"
}

data Touch { button: Button, is_down: Bool, pause: u8 }

test "whatever is played, no more presses are counted than keys went down" (touches: List<Touch>) {
  var script = "", frame = 0, held = Set<Button>(), presses = 0
  for touch in touches {
    frame += touch.pause / 8
    script.add("{frame}{if touch.is_down { "+" } else { "-" }}{touch.button.code} ")
    if touch.is_down and not held.has(touch.button) { presses += 1 }
    if touch.is_down { held.add(touch.button) } else { held.swap_remove(touch.button) }
  }

  counted = perform(ledge_skip, script)
    .sum(attempt => [0, 1, 3, 4].count(step => attempt.times[step] is not none))
  expect counted <= presses
}

test "an untimed input is waited for until three seconds after it's due" {
  // The hop's drill begins by holding down, which is due to be let go on frame 27.
  drilled = plan_for(slide_cancel, 3, :alone(0))
  var keys = Keys(), session = Session()
  crouch = keys.down("ArrowDown", 0, false) else panic("the key was up")
  expect session.hear(crouch, slide_cancel, drilled) is none
  expect session.time_out(3_450_000) is none
  expect session.time_out(3_450_001)?.times == [0, none, none, none]
}

type Few = Int where 0 <= it <= 5
type Wait = Int where 0 <= it <= 40
data Extra { button: Button, edge: Edge, skips: Few, earliest: Wait, spread: Few }

// Leaves out a release of a key that's up, and a step that's due no later than its key's last one.
fn steps_with(extras: [Extra]) -> List<Step> {
  var steps: List<Step> = [Step { label: "", key: Key { code: "KeyX", name: "" }, edge: :press }]
  for extra in extras[..min(extras.size, most_steps - 1)] {
    at = steps.size
    window = FrameWindow { earliest: extra.earliest, latest: extra.earliest + extra.spread }
    link = Link { reference: max(at - 1 - extra.skips, 0), window }
    key = Key { code: extra.button.code, name: "" }
    steps.push(Step { label: "", key, edge: extra.edge, link })
    if not has_its_press(steps, at) or not is_due_in_turn(steps, at) { steps.truncate(at) }
  }

  steps
}

fn is_due_in_turn(steps: [Step], at: Size) -> Bool {
  asked = real(Trick { name: "", rate: 60, steps })
  last_use_of_key(steps, at) is not some(before) or asked.due(before) < asked.due(at)
}

// The cues in the order in which they're due, and otherwise as they're listed.
fn in_turn(trick: Trick, asked: Plan) -> List<Cue> {
  timeline.cues(trick, blank(asked)).sorted_by(cue => cue.due)
}

// Does each step at its time, and lets go of a key that's down just before pressing it again.
fn strokes_for(moves: [(Step, Micros)]) -> List<Stroke> {
  var keys = Keys(), strokes = List<Stroke>()
  for (step, at) in moves {
    if keys.up(step.key.code, at) is some(stroke) { strokes.push(stroke) }
    if step.edge == :press and keys.down(step.key.code, at, false) is some(stroke) {
      strokes.push(stroke)
    }
  }

  strokes
}

test "following the cues lands the attempt, at each speed and each stage of a drill" (
  extras: List<Extra>,
  rate: Rate,
  speed: Speed,
  drilled: Wait,
  stage: Stage,
) {
  steps = steps_with(extras)
  if steps.size < 2 { return }
  trick = Trick { name: "", rate, steps }
  asked = Plan { ..plan_for(trick, 1 + drilled % (steps.size - 1), stage), speed }
  moves = in_turn(trick, asked).map(cue => (steps[cue.step], to_micros(cue.due, asked.pace())))
  attempts = attempts_from(strokes_for(moves), trick, asked, then_waits: false)
  expect attempts.map(attempt => attempt.is_landed()) == [true]
}

fn counted(moves: [(Step, Micros)], trick: Trick, asked: Plan) -> List<Attempt> {
  attempts_from(strokes_for(moves), trick, asked)
    .filter(attempt => not is_false_start(attempt, trick))
}

type Delay = Int where 0 <= it <= 3_000_000

test "a try counts once, though its second input is up to three seconds late" (
  extras: List<Extra>,
  rate: Rate,
  speed: Speed,
  drilled: Wait,
  stage: Stage,
  delay: Delay,
) {
  steps = steps_with(extras)
  if steps.size < 2 { return }
  trick = Trick { name: "", rate, steps }
  asked = Plan { ..plan_for(trick, 1 + drilled % (steps.size - 1), stage), speed }
  cues = in_turn(trick, asked)
  (first, second) = (steps[cues[0].step], steps[cues[1].step])

  // The first key has only half a second, since it then looks like a new try.
  is_first_key = second.key == first.key and second.edge == :press
  at = to_micros(cues[1].due, asked.pace()) + if is_first_key { delay / 6 } else { delay }
  attempts = counted([(first, 0), (second, at)], trick, asked)
  expect attempts.map(attempt => attempt.times[cues[1].step]) == [at]
}

test "a lone tap counts just when its release is the next input due" (
  extras: List<Extra>,
  drilled: Wait,
  stage: Stage,
  held_for: Delay,
) {
  steps = steps_with(extras)
  if steps.size < 2 { return }
  trick = Trick { name: "", rate: 60, steps }
  asked = plan_for(trick, 1 + drilled % (steps.size - 1), stage)
  cues = in_turn(trick, asked)
  (first, second) = (steps[cues[0].step], steps[cues[1].step])
  attempts = counted([(first, 0), (Step { ..first, edge: :release }, held_for)], trick, asked)
  expect attempts.size == Int(second.key == first.key and second.edge == :release)
}

type Lead = Int where 0 <= it <= 120_000

test "a lone tap changes nothing about the chord that's played after it" (
  spread: Few,
  extras: List<Extra>,
  stage: Stage,
  pause: Delay,
  lead: Lead,
) {
  steps = steps_with([Extra { button: :c, edge: :press, skips: 0, earliest: 0, spread }] + extras)
  trick = Trick { name: "", rate: 60, steps }
  asked = plan_for(trick, 1, stage)
  cues = in_turn(trick, asked)

  // The second key has to be late for the tap, and the first mustn't pass for another of its
  // inputs.
  repeats =
    cues[1..].any(cue => steps[cue.step].key == steps[0].key and steps[cue.step].edge == :press)
  last_due = to_micros(cues[cues.size - 1].due, 60)
  start = (if repeats { last_due + micros(40) } else { micros(12) }) + pause + lead

  tap: List<(Step, Micros)> = [(steps[0], 0), (Step { ..steps[0], edge: :release }, micros(5))]
  rest = cues.filter(cue => cue.step != 1)
  clean =
    [(steps[1], start - lead)] + rest.map(cue => (steps[cue.step], start + to_micros(cue.due, 60)))
  expect counted(tap + clean, trick, asked)
    == counted(tap, trick, asked) + counted(clean, trick, asked)
}

// Presses each of these steps' keys this many microseconds in, and gives each attempt's times.
fn times_at(speed: Speed, trick: Trick, presses: [(Int, Micros)]) -> List<List<Int?>> {
  moves = presses.map(((step, at)) => (trick.steps[step], at))
  counted(moves, trick, Plan { ..real(trick), speed })
    .map(attempt => attempt.times.map(time => time.map(found => Int(found))))
}

// These windows close 12.5 frames after their references.
test "the waits of three seconds and half a second stay in real time" {
  (speed, closes) =
    each((Speed.half, 416_666), (Speed.three_quarters, 277_777), (Speed.full, 208_333))
  trick = a_then([press("B", after(0, 10, 12)), press("C", after(1, 10, 12))])
  b = closes + 3_000_000
  c = b + closes + 500_000
  expect times_at(speed, trick, [(0, 0), (1, b), (2, c)]) == [[0, b, c]]
  expect times_at(speed, trick, [(0, 0), (1, b), (2, c + 1)]) == [[0, b, none]]
  expect times_at(speed, trick, [(0, 0), (1, b + 1)]) == []
}

test "a chord's 120 ms stay in real time" {
  speed = each(Speed.all)
  expect times_at(speed, chord, [(1, 0), (0, 120_000)]) == [[0, -120_000]]
  expect times_at(speed, chord, [(1, 0), (0, 120_001)]) == []
}

test "a chord's second key is only given up if it's late at the attempt's speed" {
  trick = a_then([press("B", after(0, 0, 5))])
  presses = [(0, 0), (1, 150_000), (0, 160_000)]
  expect times_at(:full, trick, presses) == [[0, -10_000]]
  expect times_at(:half, trick, presses) == [[0, 150_000]]
}

test "the longest trick can be landed at half speed, with one frame for each input" {
  rate: Rate = each(10, 59.94, 240)
  steps = List.filled_by(most_steps - 1, before => press("B", after(before, 3600, 3600)))
  trick = Trick { ..a_then(steps), rate }
  asked = Plan { ..real(trick), speed: :half }
  moves = List.filled_by(most_steps, at => (trick.steps[at], at * 720_000_000_000 / rate.units))
  attempts = attempts_from(strokes_for(moves), trick, asked, then_waits: false)
  expect attempts.map(attempt => attempt.is_landed()) == [true]
}
