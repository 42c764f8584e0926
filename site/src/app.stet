import browser
import widgets/dialog
import widgets/toasts
import widgets/tooltips
import ./controller { BrowserController, Controller, Touch }
import ./drills
import ./history
import ./keyboard { BrowserKeyClock, KeyClock }
import ./library
import ./practice
import ./rules/false_start { is_false_start }
import ./rules/session { Session }
import ./rules/shelf { Shelf }
import ./speaker { BrowserSpeaker, Speaker }
import ./views/arena { Arena }
import ./views/coach { Coach }
import ./views/ladder { Ladder }
import ./views/links { Links }
import ./views/results { Results }
import ./views/retests { Retests }
import ./views/scoreboard { Scoreboard }
import ./views/toolbar { Toolbar }

with Speaker = BrowserSpeaker {}
with Controller = BrowserController {}
with KeyClock = BrowserKeyClock {}

// Nothing is erased without asking.
claim before history.erase(_) { dialog.confirm returned true }
claim before library.remove(_) { dialog.confirm returned true }
claim never uses Shelf.remove except [library.remove]

// Nor does a new drill replace one that has stages to lose.
claim before library.start_drill(_) {
  dialog.confirm returned true or library.has_stages_to_lose returned false
}

claim never uses library.set_drilling except [library.start_drill, library.end_drill]

// Only drills.stet begins a drill or moves one on, so the library and the history stay in step.
claim never uses library.start_drill except [drills.begin]
claim never uses history.note_start except [drills.begin]
claim never uses library.count_in_drill except [drills.count]
claim never uses history.note_pass except [drills.count]

// A stroke first has the chance to end the attempt before, which can change the plan for the next.
claim before Session.hear(_, stroke, _, _) { Session.end_before(_, stroke) called }

// A false start is never kept, and a drill counts no attempt that wasn't.
claim before history.add(kept) { is_false_start(kept, _) returned false }
claim before library.count_in_drill(counted) { history.add(counted) called }

// An attempt is only kept just as the session handed it over, with the plan that it was played by.
claim before history.add(kept) {
  (any Session.hear(_, _, _, _) returned ended { ended == kept })
    or (any Session.end_before(_, _) returned ended { ended == kept })
    or (any Session.time_out(_, _) returned ended { ended == kept })
}

fn is_for_trick(code: Str) -> Bool { library.trick.has_key(code) and not practice.is_covered() }

fn key_down(event: KeyboardEvent) {
  // A Mac doesn't report the keys that come up while Command is down.
  if event.key == "Meta" { practice.interrupt() }
  if not is_for_trick(event.code) { return }
  if event.in_text_field or keyboard.is_left_to_browser(event) {
    // This press is left to the browser, and mustn't be blamed for never coming.
    if not event.repeat { practice.interrupt() }
    return
  }

  event.prevent_default()
  practice.key_down(event.code, KeyClock.time_of(event.time_stamp), is_repeat: event.repeat)
}

fn key_up(event: KeyboardEvent) {
  // Letting go of Space would otherwise click whichever button has the focus.
  if practice.held.is_held(event.code) { event.prevent_default() }
  practice.key_up(event.code, KeyClock.time_of(event.time_stamp))
}

// These are heard at the window. While nothing has the focus, a handler in the markup would only
// get a copy of each event, which is stamped with the time of the copying.
fn hear_keys() {
  window.on_keydown(event => key_down(event))
  window.on_keyup(event => key_up(event))
}

fn button_down(touch: Touch) {
  if is_for_trick(touch.button.code) { practice.key_down(touch.button.code, touch.time_stamp) }
}

view Page() {
  <div class="app dark" on.mount={hear_keys()}>
    <Toolbar/>
    <main>
      <div class="column">
        <Arena/>
        <Links/>
        if not history.results.is_empty() {
          <Results results={history.results} trick={library.trick}/>
        }
      </div>
      <div class="column">
        if not history.results.is_empty() {
          <Retests results={history.results} trick={library.trick}/>
        }
        if library.entry.drilling is some(drilling) {
          <Ladder drilling={drilling} trick={library.trick}/>
        } else {
          <Coach/>
        }
        <Scoreboard/>
      </div>
    </main>
    <controller.Listener
      on.down={button_down(value)}
      on.up={practice.key_up(value.button.code, value.time_stamp)}
      on.lost={practice.interrupt()}
    />
    <dialog.ConfirmDialog/>
    <toasts.ToastList/>
    <tooltips.Tooltips/>
  </div>
}
