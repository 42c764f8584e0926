// Which keys a trick may use, what to call them, and when they were pressed.
import browser
import ./rules/trick { Key }

// For someone with no keyboard to choose from.
pub const common: List<Key> = [
  Key { code: "ArrowLeft", name: "←" },
  Key { code: "ArrowRight", name: "→" },
  Key { code: "ArrowUp", name: "↑" },
  Key { code: "ArrowDown", name: "↓" },
  Key { code: "KeyX", name: "X" },
  Key { code: "KeyC", name: "C" },
  Key { code: "KeyV", name: "V" },
  Key { code: "Space", name: "Space" },
]

// These work the page itself, or don't report both going down and coming up.
const reserved: List<Text> = ["Tab", "Enter", "Escape", "CapsLock", "Control", "Alt", "Meta"]

// Whether a press is left to the page or the browser. `is_shortcut` is true if Ctrl, Alt or Command
// is down.
fn is_reserved(code: Str, key: Str, is_shortcut: Bool) -> Bool {
  is_shortcut or reserved.has(key) or code.is_empty()
}

// Gives none for a press that's reserved.
pub fn key_of(event: KeyEvent) -> Key? {
  if is_reserved(event.code, event.key, event.ctrl or event.alt or event.meta) { return none }
  common.first_where(key => key.code == event.code)
    else Key { code: event.code, name: name_of(event) }
}

pub fn is_left_to_browser(event: KeyboardEvent) -> Bool {
  is_reserved(event.code, event.key, event.ctrl_key or event.alt_key or event.meta_key)
}

fn name_of(event: KeyEvent) -> Text {
  if event.code.strip_prefix("Numpad") is not none { return "Num {event.key}" }
  if event.code.strip_prefix("Digit") is some(digit) { return digit }
  if event.code == "ShiftRight" { return "R Shift" }
  if event.key.char_count() == 1 { event.key.upper_ascii() } else { event.key }
}

// Puts a key event's stamp on the page's clock. It's a port because a test fakes that clock, and
// Chromium goes on stamping its events by the real one.
pub port KeyClock {
  time_of(stamp: F64) -> F64
}

pub data BrowserKeyClock {}

pub BrowserKeyClock is KeyClock {
  fn time_of(self, stamp: F64) -> F64 { stamp }
}

expect key_of(KeyEvent { code: "KeyQ", key: "a" }) == Key { code: "KeyQ", name: "A" }
expect key_of(KeyEvent { code: "Digit1", key: "!", shift: true })?.name == "1"
expect key_of(KeyEvent { code: "KeyW", key: "w", ctrl: true }) is none
expect key_of(KeyEvent { code: "NumpadEnter", key: "Enter" }) is none
expect key_of(KeyEvent { code: "CapsLock", key: "CapsLock" }) is none
