import ./practice
import ./views/arena { Arena }

fn key_down(event: KeyEvent) {
  if event.in_text_field or event.ctrl or event.alt or event.meta { return }
  if not practice.trick.has_key(event.code) { return }
  event.prevent_default()
  practice.key_down(event.code, event.time_stamp, is_repeat: event.repeat)
}

view Page() {
  <div
    class="app dark"
    on.keydown={key_down(event)}
    on.keyup={practice.key_up(event.code, event.time_stamp)}
  >
    <header class="top">
      <h1>"Hitting the Frame Window"</h1>
    </header>
    <main>
      <Arena/>
    </main>
  </div>
}
