// Lets a game controller's buttons stand in for keys. A browser sends no events for them, so they
// have to be polled.
import browser
import ./rules/trick { Key }

const poll_interval = 4ms

// These are the buttons of the browser's standard layout, in its order.
const button_names: List<Text> = [
  "A", "B", "X", "Y", "LB", "RB", "LT", "RT", "Back", "Start", "LS", "RS", "↑", "↓", "←", "→",
]

// The numbers of the buttons that are down. The time is on the same clock as an event's stamp.
pub data Reading { pressed: List<Int>, time_stamp: F64 }

pub port Controller {
  wait_for_connection() within forever -> connected

  // It's none if there's no controller, or if another window has the focus, since the buttons are
  // then meant for that.
  poll() -> Reading?
}

pub data BrowserController {}

pub BrowserController is Controller {
  fn wait_for_connection(self) -> Controller.wait_for_connection {
    await Window.wait_for(["gamepadconnected"])
    :connected
  }

  fn poll(self) -> Reading? {
    pads = navigator.get_gamepads().filter_map(pad => pad)
    if pads.is_empty() or not document.has_focus() { return none }
    var numbers = Set<Int>()
    for pad in pads {
      for number, button in pad.buttons {
        if button.pressed { numbers.add(number) }
      }
    }

    Reading { pressed: numbers.keys(), time_stamp: window.performance.now() }
  }
}

// Nothing is polled until a controller has been seen.
var has_connected = false

task notice_connection {
  _ = await Controller.wait_for_connection()
  @has_connected = true
}

fn key_for(number: Int) -> Key {
  Key { code: "Pad{number}", name: "Pad {button_names.get(number) else "{number}"}" }
}

pub data Touch { button: Key, time_stamp: F64 }

// Reports buttons going down and coming up for as long as it's drawn. One that's already down when
// it starts to listen isn't reported as a press.
pub view Listener(on.down: Touch, on.up: Touch, on.lost) {
  fn report(before: [Int], after: [Int], time_stamp: F64) {
    for number in before {
      if not after.has(number) { on.up(Touch { button: key_for(number), time_stamp }) }
    }

    for number in after {
      if not before.has(number) { on.down(Touch { button: key_for(number), time_stamp }) }
    }
  }

  task listen {
    run while @has_connected

    var latest = Controller.poll()
    loop {
      await sleep(poll_interval)
      reading = Controller.poll()
      if latest is some(before) {
        if reading is some(after) {
          report(before.pressed, after.pressed, after.time_stamp)
        } else {
          on.lost()
        }
      }

      latest = reading
    }
  }
}
