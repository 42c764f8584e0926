#!/usr/bin/env python3
"""Checks that a pause in the page doesn't change a verdict.

A page test's clock stands still while the page works, so this plays the built site in Chromium,
with the browser's own key events. Each is stamped with the time at which it was due.
"""
import sys
import time

import chromium

KEYS = {"ArrowRight": "ArrowRight", "KeyX": "x", "KeyC": "c"}

# A perfect Ledge skip, by frames.
LEDGE_SKIP = [
    (0, "keyDown", "ArrowRight"),
    (30, "keyDown", "KeyX"),
    (42, "keyUp", "KeyX"),
    (60, "keyDown", "KeyC"),
    (81, "keyDown", "KeyX"),
    (85, "keyUp", "KeyX"),
    (85, "keyUp", "KeyC"),
    (85, "keyUp", "ArrowRight"),
]
CUT, DASH = 42, 60

HEADLINE = "document.querySelector('.headline')?.textContent"
RATE = """document.querySelector(
  "[aria-label='The real trick'] dl > div:nth-child(2) dd:last-child").textContent"""


def wait_until(browser, condition):
    while not browser.run(condition):
        time.sleep(0.05)


def click(browser, selector):
    x, y = browser.run(f"""(() => {{
      const element = document.querySelector("{selector}");
      element.scrollIntoView({{ block: "center" }});
      const box = element.getBoundingClientRect();
      return [box.x + box.width / 2, box.y + box.height / 2];
    }})()""")
    for kind in ["mousePressed", "mouseReleased"]:
        browser.call("Input.dispatchMouseEvent", type=kind, x=x, y=y, button="left", clickCount=1)


def play(browser, busy_frame, busy_ms):
    """Keeps the page busy from 30 ms before that frame. Returns the headline."""
    events = [(frame / 60, kind, code) for frame, kind, code in LEDGE_SKIP]
    began = time.time()
    for due, kind, code in sorted(events + [(busy_frame / 60 - 0.03, "busy", "")]):
        time.sleep(max(began + due - time.time(), 0))
        if kind == "busy":
            spin = f"for (const end = performance.now() + {busy_ms}; performance.now() < end;);"
            browser.send("Runtime.evaluate", expression=spin)
        else:
            key = {"code": code, "key": KEYS[code], "timestamp": began + due}
            browser.send("Input.dispatchKeyEvent", type=kind, **key)

    wait_until(browser, "!document.querySelector('.pad[aria-pressed=true]')")
    wait_until(browser, HEADLINE + " != 'Go!'")
    return browser.run(HEADLINE)


def check_pauses(browser):
    # These are what she clicks first, and the frame that the pause begins just before.
    cases = [(None, DASH), (".show", DASH), ("h1", DASH), (None, CUT)]
    for made, (clicked, busy_frame) in enumerate(cases, start=1):
        if clicked:
            click(browser, clicked)
        found = (play(browser, busy_frame, busy_ms=100), browser.run(RATE))
        if found != ("Landed!", f"{made} of {made}"):
            yield f"Attempt {made}, with a pause at frame {busy_frame}: {found}"


def main():
    with chromium.blank_tab(time_limit=300) as browser:
        browser.load()
        wait_until(browser, HEADLINE + " && document.hasFocus()")
        failures = list(check_pauses(browser))

    if failures:
        sys.exit("\n".join(failures))


if __name__ == "__main__":
    main()
