import widgets/dialog
import widgets/toasts
import widgets/tooltips
import ./controller { BrowserController, Controller }
import ./drills
import ./hearing
import ./history
import ./keyboard { BrowserKeyClock, KeyClock }
import ./library
import ./rules/false_start { is_false_start }
import ./rules/session { Session }
import ./rules/shelf { Shelf }
import ./speaker { BrowserSpeaker, Speaker }
import ./views/arena { Arena }
import ./views/coach { Coach }
import ./views/ladder { Ladder }
import ./views/links { Links }
import ./views/results { Results }
import ./views/retests { Retests }
import ./views/scoreboard { Scoreboard }
import ./views/toolbar { Toolbar }

with Speaker = BrowserSpeaker {}
with Controller = BrowserController {}
with KeyClock = BrowserKeyClock {}

// Nothing is erased without asking.
claim before history.erase(_) { dialog.confirm returned true }
claim before library.remove(_) { dialog.confirm returned true }
claim never uses Shelf.remove except [library.remove]

// Nor does a new drill replace one that has stages to lose.
claim before library.start_drill(_) {
  dialog.confirm returned true or library.has_stages_to_lose returned false
}

claim never uses library.set_drilling except [library.start_drill, library.end_drill]

// Only drills.stet begins a drill or moves one on, so the library and the history stay in step.
claim never uses library.start_drill except [drills.begin]
claim never uses history.note_start except [drills.begin]
claim never uses library.count_in_drill except [drills.count]
claim never uses history.note_pass except [drills.count]

// A stroke first has the chance to end the attempt before, which can change the plan for the next.
claim before Session.hear(_, stroke, _, _) { Session.end_before(_, stroke) called }

// A false start is never kept, and a drill counts no attempt that wasn't.
claim before history.add(kept) { is_false_start(kept, _) returned false }
claim before library.count_in_drill(counted) { history.add(counted) called }

// An attempt is only kept just as the session handed it over, with the plan that it was played by.
claim before history.add(kept) {
  (any Session.hear(_, _, _, _) returned ended { ended == kept })
    or (any Session.end_before(_, _) returned ended { ended == kept })
    or (any Session.time_out(_, _) returned ended { ended == kept })
}

view Page() {
  <div class="app dark" on.mount={hearing.listen_for_keys()}>
    <Toolbar/>
    <main>
      <div class="column">
        <Arena/>
        <Links/>
        if not history.results.is_empty() {
          <Results results={history.results} trick={library.trick}/>
        }
      </div>
      <div class="column">
        if not history.results.is_empty() {
          <Retests results={history.results} trick={library.trick}/>
        }
        if library.entry.drilling is some(drilling) {
          <Ladder drilling={drilling} trick={library.trick}/>
        } else {
          <Coach/>
        }
        <Scoreboard/>
      </div>
    </main>
    <hearing.ControllerButtons/>
    <dialog.ConfirmDialog/>
    <toasts.ToastList/>
    <tooltips.Tooltips/>
  </div>
}
