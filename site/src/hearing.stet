// Passes the trick's keys and a controller's buttons on to the attempt, each with its own time.
import browser
import ./controller { Touch }
import ./keyboard { KeyClock }
import ./library
import ./practice

fn is_for_trick(code: Str) -> Bool { library.trick.has_key(code) and not practice.is_covered() }

fn key_down(event: KeyboardEvent) {
  // A Mac doesn't report the keys that come up while Command is down.
  if event.key == "Meta" { practice.interrupt() }
  if not is_for_trick(event.code) { return }
  if event.in_text_field or keyboard.is_left_to_browser(event) {
    // This press is left to the browser, and mustn't be blamed for never coming.
    if not event.repeat { practice.interrupt() }
    return
  }

  event.prevent_default()
  practice.key_down(event.code, KeyClock.time_of(event.time_stamp), is_repeat: event.repeat)
}

fn key_up(event: KeyboardEvent) {
  // Letting go of Space would otherwise click whichever button has the focus.
  if practice.held.is_held(event.code) { event.prevent_default() }
  practice.key_up(event.code, KeyClock.time_of(event.time_stamp))
}

// These are heard at the window. While nothing has the focus, a handler in the markup would only
// get a copy of each event, which is stamped with the time of the copying.
pub fn listen_for_keys() {
  window.on_keydown(event => key_down(event))
  window.on_keyup(event => key_up(event))
}

fn button_down(touch: Touch) {
  if is_for_trick(touch.button.code) { practice.key_down(touch.button.code, touch.time_stamp) }
}

// This draws nothing, and listens for as long as it's on the page.
pub view ControllerButtons() {
  <controller.Listener
    on.down={button_down(value)}
    on.up={practice.key_up(value.button.code, value.time_stamp)}
    on.lost={practice.interrupt()}
  />
}
