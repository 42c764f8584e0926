#!/usr/bin/env python3
"""Checks that losing the window's focus drops an attempt, while the tab stays in view.

A page test can't take the focus from the window, so this plays the built site in Chromium.
"""
import json
import sys

import chromium


def press(letter, reference=None, earliest=None, latest=None):
    step = {"label": letter, "key": {"code": "Key" + letter, "name": letter}, "edge": "press"}
    if reference is not None:
        step["link"] = {"reference": reference, "window": {"earliest": earliest, "latest": latest}}
    return step


STEPS = [press("A"), press("B", 0, 20, 24), press("C", 1, 10, 12)]
SHELF = {
    "entries": [{"id": "only", "trick": {"name": "Test", "rate": 60, "steps": STEPS}}],
    "open_id": "only",
}

# Presses A, and B on frame 22. On frame 25 an iframe takes the focus, so the blur is a real one.
PLAY = """(async () => {
  const pause = ms => new Promise(done => setTimeout(done, ms));
  const text = selector => document.querySelector(selector)?.textContent;
  const press = letter => document.querySelector("#arena").dispatchEvent(
    new KeyboardEvent("keydown", { code: "Key" + letter, key: letter, bubbles: true }));

  while (!text(".headline") || !document.hasFocus()) await pause(50);
  const other = document.body.appendChild(document.createElement("iframe"));

  // The first press sets up the sound, which can be slow, so it's spent on a false start.
  press("A");
  document.querySelector("#arena").dispatchEvent(
    new KeyboardEvent("keyup", { code: "KeyA", key: "A", bubbles: true }));
  while (text(".headline") != "False start, not counted") await pause(50);

  press("A");
  await pause(367);
  const before = text(".headline");
  press("B");

  // No frame is drawn in this wait, so the attempt can't run out of time on a slow machine.
  for (const end = performance.now() + 50; performance.now() < end;);
  other.contentWindow.focus();

  do await pause(1000); while (text(".headline") == "Go!");
  return {
    before,
    has_left: document.activeElement == other,
    tab: document.visibilityState,
    after: text(".headline"),
    rate: text("[aria-label='The real trick'] dl > div:nth-child(2) dd:last-child"),
  };
})()"""

EXPECTED = {
    "before": "Go!",
    "has_left": True,
    "tab": "visible",
    "after": "Interrupted, not counted",
    "rate": "0 of 0",
}


def main():
    with chromium.blank_tab(time_limit=120) as browser:
        store = f"localStorage.setItem('shelf', {json.dumps(json.dumps(SHELF))})"
        browser.call("Page.addScriptToEvaluateOnNewDocument", source=store)
        browser.load()
        found = browser.run(PLAY)

    if found != EXPECTED:
        sys.exit(f"expected {EXPECTED}\n   found {found}")


if __name__ == "__main__":
    main()
