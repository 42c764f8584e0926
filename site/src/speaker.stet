// Plays notes through the browser. It's a port so that tests can listen in its place.
import browser

// The frequency is in hertz, and the times are in seconds.
pub data Note { frequency: F64, delay: F64, length: F64 }

pub port Speaker {
  play(note: Note)
}

// A browser allows sound only after a click or a key press, so this is made for the first note.
var audio: AudioContext? = none

pub data BrowserSpeaker {}

pub BrowserSpeaker is Speaker {
  fn play(self, note: Note) { sound_out(note) }
}

fn sound_out(note: Note) {
  if @audio is none and window.supports("AudioContext") { @audio = AudioContext() }
  context = @audio else return
  start = context.current_time + max(note.delay, 0.0)
  tone = OscillatorNode(context, frequency: note.frequency, type: :triangle)
  volume = GainNode(context)
  volume.gain.set_value_at_time(0.15, start)
  volume.gain.exponential_ramp_to_value_at_time(0.001, start + note.length)
  tone.connect(volume)
  volume.connect(context.destination)
  tone.start(start)
  tone.stop(start + note.length)
}
