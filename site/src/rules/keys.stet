// Turns what a keyboard reports into strokes. A keyboard goes on reporting a key that's held, and
// this is where those reports are dropped.
import ./frames { Micros }
import ./trick { Edge }

// A key going down or coming up, which may or may not be one of a trick's inputs. No other file can
// make a Stroke, so every one has come through Keys.
pub type Stroke { pub readonly code: Text, pub readonly edge: Edge, pub readonly at: Micros }

pub type Keys { held: Set<Text> }

pub fn Keys.new() -> Keys {
  claim every code: Text { not result.is_held(code) }

  Keys { held: Set() }
}

pub fn Keys.is_held(self, code: Str) -> Bool { @held.has(code) }

// `is_repeat` matters when the first report was missed, as when the key went down in another
// window.
pub fn Keys.down(edit self, code: Str, at: Micros, is_repeat: Bool) -> Stroke? {
  claim (result is none) == (is_repeat or old @is_held(code))
  claim if result is some(stroke) {
    stroke.code == code and stroke.edge == :press and stroke.at == at
  }

  claim every other: Text { @is_held(other) == (other == code or old @is_held(other)) }

  was_held = @held.has(code)
  @held.add(code)
  if was_held or is_repeat { return none }
  Stroke { code, edge: :press, at }
}

pub fn Keys.up(edit self, code: Str, at: Micros) -> Stroke? {
  claim (result is none) == not old @is_held(code)
  claim if result is some(stroke) {
    stroke.code == code and stroke.edge == :release and stroke.at == at
  }

  claim every other: Text { @is_held(other) == (other != code and old @is_held(other)) }

  if not @held.has(code) { return none }
  @held.swap_remove(code)
  Stroke { code, edge: :release, at }
}
