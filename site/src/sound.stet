// A tick for each input, so that a rhythm can be learned by ear, and a chime for a clean attempt.
import storage
import ./rules/trick { Edge }
import ./speaker { Note, Speaker }

live setting = storage.slot("sound", true)
pub live is_on = @setting.value

pub fn toggle() { @setting.set(not @is_on) }

pub fn tick(edge: Edge, in_seconds: F64 = 0.0) {
  frequency = if edge == :press { 660.0 } else { 440.0 }
  play(Note { frequency, delay: in_seconds, length: 0.06 })
}

pub fn chime() {
  play(Note { frequency: 988.0, delay: 0.1, length: 0.15 })
  play(Note { frequency: 1319.0, delay: 0.18, length: 0.35 })
}

fn play(note: Note) {
  if @is_on { Speaker.play(note) }
}
