import ./frames { Speed }
import ./helpers { ledge, played }
import ./samples { ledge_skip }

// Plays the air dash's drill. Each "o" is a perfect attempt, and each "x" has a very late dash.
// "O" and "X" are the same at half speed.
fn drilled(results: Str) -> Drill {
  var drill = Drill(3, [])
  for result in results.chars {
    dash = if result is 'o' | 'O' { 60 } else { 75 }
    (speed, stretch) = if result is 'O' | 'X' { (Speed.half, 2) } else { (Speed.full, 1) }
    frames = [0, 30, 42, dash, dash + 21].map(frame => some(stretch * frame))
    drill.count(played(Plan { ..drill.plan(ledge_skip), speed }, frames), ledge_skip)
  }

  drill
}

test "three hits in a row clear each stage" {
  stages = [0, 1, 2, 3, 4, 5, 6].map(cleared => drilled("ooo".repeat(cleared)).stage)
  expect stages == [:alone(2), :alone(1), :alone(0), :lead_in, :whole, :passed, :passed]
}

test "a miss starts the count again" {
  expect drilled("ooxoo").stage == :alone(2)
  expect drilled("ooxooo").stage == :alone(1)
}

test "five misses in a row go back a stage, but no further than the first" {
  expect drilled("oooxxxxoxxxx").stage == :alone(1)
  expect drilled("oooxxxxx").stage == :alone(2)
  expect drilled("xxxxx").stage == :alone(2)
  expect drilled("ooo".repeat(3) + "xxxxx").stage == :alone(0)
  expect drilled("ooo".repeat(4) + "xxxxx").stage == :lead_in
}

test "slowed attempts move a drill up and down, as far as its true window" {
  expect drilled("OoO").stage == :alone(1) and drilled("ooXo").stage == :alone(2)
  expect drilled("OOOXXxXX").stage == :alone(2)
  expect drilled("OOO".repeat(4)).stage == :alone(0)
}

test "from the true window on, a slowed attempt is neither a hit nor a miss" {
  (cleared, stage, next) = each(
    (0, Stage.alone(0), Stage.lead_in),
    (1, Stage.lead_in, Stage.whole),
    (2, Stage.whole, Stage.passed),
  )
  climb = "OOO".repeat(2) + "ooo".repeat(cleared)
  expect drilled(climb + "OOOXXXXX") == drilled(climb)
  expect drilled(climb + "OOo").stage == stage and drilled(climb + "ooO").stage == stage
  expect drilled(climb + "ooXo").stage == next
}

test "an attempt that was made at another stage isn't counted" {
  var drill = drilled("oo")
  drill.count(ledge([0, 30, 42, 60, 81]), ledge_skip)
  expect drill == drilled("oo")
}

test "the first window fits most of the earlier attempts" {
  late_by = [0, 1, 4, 4, 20].map(frames => ledge([0, 30, 42, 61 + frames, none]))
  expect Drill(3, late_by).widest == 4
  expect Drill(3, late_by[4..]).widest == 6
  expect Drill(3, late_by[..2]).widest == 2
}

test "the second and the last steps have no lead-in" {
  short: List<Stage> = [:alone(2), :alone(1), :alone(0), :whole]
  expect Drill(1, []).ladder(ledge_skip) == short
  expect Drill(4, []).ladder(ledge_skip) == short
  expect Drill(2, []).ladder(ledge_skip).has(:lead_in)
}

test "stepping back passes over a lead-in that the link doesn't have" {
  for step in [1, 4] {
    var drill = Drill { step, widest: 3, stage: :whole, hits: 0, misses: 4 }
    drill.count(ledge([0, 50, none, none, none]), ledge_skip)
    expect drill.stage == :alone(0)
  }
}

test "a saved drill is read back, unless it's wider than it began" {
  saved = json.encode(drilled("oooo"))
  expect saved == `{"step":3,"widest":2,"stage":{"alone":1},"hits":1,"misses":0}`
  expect json.try_decode<Drill>(saved) == drilled("oooo")
  expect json.try_decode<Drill>(saved.replace(`"alone":1`, `"alone":3`)) is none
}
