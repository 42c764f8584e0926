// A trick that's being written. It may be incomplete or wrong, and can say how.
import ./entry { Entry, Revision }
import ./frames { Fps, Frame, FrameWindow, Rate, longest_wait }
import ./trick { Edge, Key, Link, Step, Trick, has_its_press, last_use_of_key, most_steps }

// `reference` is another line's id, so that it survives lines being moved. The first line's
// reference and frames aren't used. `input_id` says which of a saved trick's inputs this is, and is
// none for a line that's been added or recorded.
pub data Line {
  key id: Int,
  label: Text = "",
  button: Key? = none,
  edge: Edge = :press,
  reference: Int? = none,
  earliest: Int? = 10,
  latest: Int? = 14,
  input_id: Int? = none,
}

pub data Draft { name: Text, rate: Fps?, lines: List<Line> }

// `line` is the id of the line that's at fault, if it's about one.
pub data Problem { message: Text, line: Int? = none }

pub const empty = Draft {
  name: "",
  rate: 60,
  lines: [Line { id: 0 }, Line { id: 1, reference: 0 }],
}

pub fn from_entry(entry: Entry) -> Draft {
  claim result.rate == entry.trick.rate and result.lines.size == entry.trick.steps.size
  claim every at, step in entry.trick.steps {
    result.lines[at].id == at
      and result.lines[at].input_id == entry.identity(at).id
      and is_as_written(step, at, result.lines)
  }

  // A name that's just the automatic one counts as none, and any other is kept.
  claim every at, step in entry.trick.steps {
    verb = if step.edge == :press { "Press" } else { "Release" }
    result.lines[at].label
      == if step.label.trim() == "{verb} {step.key.name}" { "" } else { step.label }
  }

  trick = entry.trick
  lines =
    List.filled_by(trick.steps.size, id => line_for(trick.steps[id], id, entry.identity(id).id))
  Draft { name: trick.name, rate: trick.rate, lines }
}

fn line_for(step: Step, id: Int, input_id: Int) -> Line {
  var line = Line { id, label: step.label, button: step.key, edge: step.edge, input_id }
  line.forget_automatic_name()
  link = step.link else return line
  Line {
    ..line,
    reference: link.reference,
    earliest: link.window.earliest,
    latest: link.window.latest,
  }
}

// A line with no label goes by what it does.
pub fn Line.title(self) -> Text {
  if @label.is_blank() { @automatic_name() else "Unnamed input" } else { @label.trim() }
}

fn Line.automatic_name(self) -> Text? {
  key = try @button
  if @edge == :press { "Press {key.name}" } else { "Release {key.name}" }
}

// A name that's just the automatic one counts as none, so it mustn't outlast the key or the edge.
fn Line.forget_automatic_name(edit self) {
  if @automatic_name() is some(name) and name == @label.trim() { @label = "" }
}

pub fn Line.set_key(edit self, key: Key) {
  @forget_automatic_name()
  @button = key
}

pub fn Line.set_edge(edit self, edge: Edge) {
  @forget_automatic_name()
  @edge = edge
}

pub fn Draft.add_line(edit self) {
  id = (@lines.map(line => line.id).max() else 0) + 1
  @lines.push(Line { id, reference: @lines.last()?.id })
}

// A line that was timed from this one is left with no reference. Its frames would mean something
// else from any other, so only its author can choose.
pub fn Draft.remove_line(edit self, id: Int) {
  @lines.retain(line => line.id != id)
  for edit line in @lines {
    if line.reference == id { line.reference = none }
  }
}

spec fn is_as_written(step: Step, at: Size, lines: [Line]) -> Bool {
  line = lines[at]
  step.key == line.button and step.edge == line.edge and match step.link {
    none => at == 0
    some(link) => link.reference < at
      and lines[link.reference].id == line.reference
      and link.window.earliest == line.earliest
      and link.window.latest == line.latest
  }
}

pub fn Draft.trick(self) -> Trick fails Problem {
  // The true windows are the ones that were typed.
  claim if succeeds {
    result.rate == @rate
      and result.steps.size == @lines.size
      and every at, step in result.steps { is_as_written(step, at, @lines) }
  }

  if @name.is_blank() { fail Problem { message: "Give the trick a name." } }
  rate = Rate.of(@rate else 0)
    else fail Problem { message: "Use from 10 to 240 frames a second, with at most two decimals." }
  if not (2 <= @lines.size <= most_steps) {
    fail Problem { message: "A trick has from 2 to {most_steps} inputs." }
  }

  var steps = List<Step>()
  for at, line in @lines {
    key = line.button else fail line.problem("Choose its key.")
    link = if at == 0 { none } else { some(link_for(line, @lines[..at])) }
    steps.push(Step { label: line.title(), key, edge: line.edge, link })
    check_key_order(steps, line)
  }

  Trick { name: @name.trim(), rate, steps }
}

fn Line.problem(self, message: Str) -> Problem { Problem { message, line: @id } }

fn link_for(line: Line, earlier: [Line]) -> Link fails Problem {
  reference = earlier.find_where(other => other.id == line.reference)
    else fail line.problem("Choose an earlier input to time it from.")
  (some(earliest), some(latest)) = (Frame.of(line.earliest else -1), Frame.of(line.latest else -1))
    else fail line.problem("Give its first and last frames, from 0 to {longest_wait}.")
  if earliest > latest { fail line.problem("Its first frame is after its last.") }
  Link { reference, window: FrameWindow { earliest, latest } }
}

// Checks the last of these steps against the one before it that has the same key.
fn check_key_order(steps: [Step], line: Line) fails Problem {
  at = steps.size - 1
  if not has_its_press(steps, at) {
    fail line.problem("{steps[at].key.name} isn't down at that point, so it can't be released.")
  }

  before = last_use_of_key(steps, at) else return
  if longest_gap(steps, before, at) < 0 {
    fail line.problem("It would be over before {steps[before].label}, which uses the same key.")
  }
}

// The most frames by which one step can follow another, going by the links that lead to each.
fn longest_gap(steps: [Step], from: Size, to: Size) -> Int {
  if from == to { return 0 }
  link = steps[max(from, to)].link else panic("only the first step has no link")
  if to > from {
    longest_gap(steps, from, link.reference) + link.window.latest
  } else {
    longest_gap(steps, link.reference, to) - link.window.earliest
  }
}

pub fn Draft.problem(self) -> Problem? {
  _ = @trick() catch problem { return problem }
  none
}

// What there is to save, unless the draft has a problem.
pub fn Draft.revision(self, has_attempts: Bool) -> Revision? {
  claim if result is some(revision) {
    revision.has_attempts == has_attempts
      and revision.input_ids.size == @lines.size
      and every at, line in @lines { revision.input_ids[at] == line.input_id }
  }

  trick = @trick() catch _ { return none }
  Revision { trick, input_ids: @lines.map(line => line.input_id), has_attempts }
}
