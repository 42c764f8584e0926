#!/usr/bin/env python3
"""Checks that a key's verdict goes only by when it was pressed or released.

A page test's clock stands still while the page works, so this plays the built site in Chromium,
with the browser's own key events. Each is stamped with the time at which it was due.
"""
import json
import random
import sys
import time

import chromium

KEYS = {"ArrowRight": "ArrowRight", "KeyX": "x", "KeyC": "c"}

# A perfect Ledge skip, by frames.
LEDGE_SKIP = [
    (0, "keyDown", "ArrowRight"),
    (30, "keyDown", "KeyX"),
    (42, "keyUp", "KeyX"),
    (60, "keyDown", "KeyC"),
    (81, "keyDown", "KeyX"),
    (85, "keyUp", "KeyX"),
    (85, "keyUp", "KeyC"),
    (85, "keyUp", "ArrowRight"),
]
CUT, DASH = 42, 60

HEADLINE = "document.querySelector('.headline')?.textContent"
RATE = """document.querySelector(
  "[aria-label='The real trick'] dl > div:nth-child(2) dd:last-child").textContent"""
RESULTS = "[...document.querySelectorAll('#arena .result')].map(it => it.textContent.trim())"

# Clicking these opens nothing and starts no drill.
CLICKABLE = """h1, h1 img, h2, h3, .prompt, .track, .show, .speed [aria-pressed=true],
  [role=switch], th button, .link-name b, .note, .figure"""


def wait_until(browser, condition):
    while not browser.run(condition):
        time.sleep(0.05)


def click(browser, selector, index=0):
    x, y = browser.run(f"""(() => {{
      const element = document.querySelectorAll({json.dumps(selector)})[{index}];
      element.scrollIntoView({{ block: "center" }});
      const box = element.getBoundingClientRect();
      return [box.x + box.width / 2, box.y + box.height / 2];
    }})()""")
    for kind in ["mousePressed", "mouseReleased"]:
        browser.call("Input.dispatchMouseEvent", type=kind, x=x, y=y, button="left", clickCount=1)


def send_key(browser, kind, code, stamp):
    browser.send("Input.dispatchKeyEvent", type=kind, code=code, key=KEYS[code], timestamp=stamp)


def wait_for_verdict(browser):
    # Events are handled in order, so once this one has been, so have the attempt's.
    browser.call("Input.dispatchKeyEvent", type="keyUp", code="KeyZ", key="z")
    wait_until(browser, HEADLINE + " != 'Go!'")


def play(browser, busy_frame, busy_ms):
    """Keeps the page busy from 30 ms before that frame. Returns the headline."""
    events = [(frame / 60, kind, code) for frame, kind, code in LEDGE_SKIP]
    began = time.time()
    for due, kind, code in sorted(events + [(busy_frame / 60 - 0.03, "busy", "")]):
        time.sleep(max(began + due - time.time(), 0))
        if kind == "busy":
            spin = f"for (const end = performance.now() + {busy_ms}; performance.now() < end;);"
            browser.send("Runtime.evaluate", expression=spin)
        else:
            send_key(browser, kind, code, began + due)

    wait_for_verdict(browser)
    return browser.run(HEADLINE)


def check_pauses(browser):
    # These are what she clicks first, the frame that the pause begins just before, and its length.
    # The last one outlasts the wait for an input.
    cases = [(None, DASH, 100), (".show", DASH, 100), ("h1", DASH, 100), (None, CUT, 100)]
    for made, (clicked, busy_frame, busy_ms) in enumerate(cases + [(None, CUT, 1500)], start=1):
        if clicked:
            click(browser, clicked)
        found = (play(browser, busy_frame, busy_ms), browser.run(RATE))
        if found != ("Landed!", f"{made} of {made}"):
            yield f"Attempt {made}, with a pause at frame {busy_frame}: {found}"


def verdict(frame, earliest, latest):
    if frame < earliest:
        return f"{earliest - frame} early"
    return f"{frame - latest} late" if frame > latest else "hit"


def check_every_click(browser):
    """After each click, the keys of a drawn attempt all arrive at once, so only stamps can tell."""
    draw = random.Random(1)
    windows = [(26, 34), (9, 15), (29, 31), (19, 23)]
    began = 0
    for index in range(browser.run(f"document.querySelectorAll({json.dumps(CLICKABLE)}).length")):
        click(browser, CLICKABLE, index)
        gaps = [draw.randint(earliest - 3, latest + 3) for earliest, latest in windows]
        jump, cut, dash, kick = gaps
        frames = [0, jump, jump + cut, jump + dash] + [jump + dash + kick] * 4
        began = max(began + 2, time.time())
        for frame, (_, kind, code) in zip(frames, LEDGE_SKIP):
            send_key(browser, kind, code, began + frame / 60)

        wait_for_verdict(browser)
        expected = ["start"] + [verdict(gap, *window) for gap, window in zip(gaps, windows)]
        if (found := browser.run(RESULTS)) != expected:
            yield f"After click {index}, {gaps} should be {expected}, and was {found}"


def main():
    with chromium.blank_tab(time_limit=300) as browser:
        browser.load()
        wait_until(browser, HEADLINE + " && document.hasFocus()")
        failures = [*check_pauses(browser), *check_every_click(browser)]

    if failures:
        sys.exit("\n".join(failures))


if __name__ == "__main__":
    main()
