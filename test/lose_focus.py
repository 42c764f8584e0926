#!/usr/bin/env python3
"""Checks that losing the window's focus drops an attempt, while the tab stays in view.

A page test can't take the focus from the window, so this plays the built site in Chromium.
"""
import functools
import http.server
import itertools
import json
import os
import shutil
import signal
import subprocess
import sys
import tempfile
import threading


def press(letter, reference=None, earliest=None, latest=None):
    step = {"label": letter, "key": {"code": "Key" + letter, "name": letter}, "edge": "press"}
    if reference is not None:
        step["link"] = {"reference": reference, "window": {"earliest": earliest, "latest": latest}}
    return step


STEPS = [press("A"), press("B", 0, 20, 24), press("C", 1, 10, 12)]
SHELF = {
    "entries": [{"id": "only", "trick": {"name": "Test", "rate": 60, "steps": STEPS}}],
    "open_id": "only",
}

# Presses A, and B on frame 22. On frame 25 an iframe takes the focus, so the blur is a real one.
PLAY = """(async () => {
  const pause = ms => new Promise(done => setTimeout(done, ms));
  const text = selector => document.querySelector(selector)?.textContent;
  const press = letter => document.querySelector("#arena").dispatchEvent(
    new KeyboardEvent("keydown", { code: "Key" + letter, key: letter, bubbles: true }));

  while (!text(".headline") || !document.hasFocus()) await pause(50);
  const other = document.body.appendChild(document.createElement("iframe"));

  // The first press sets up the sound, which can be slow, so it's spent on a false start.
  press("A");
  document.querySelector("#arena").dispatchEvent(
    new KeyboardEvent("keyup", { code: "KeyA", key: "A", bubbles: true }));
  while (text(".headline") != "False start, not counted") await pause(50);

  press("A");
  await pause(367);
  const before = text(".headline");
  press("B");

  // No frame is drawn in this wait, so the attempt can't run out of time on a slow machine.
  for (const end = performance.now() + 50; performance.now() < end;);
  other.contentWindow.focus();

  do await pause(1000); while (text(".headline") == "Go!");
  return {
    before,
    has_left: document.activeElement == other,
    tab: document.visibilityState,
    after: text(".headline"),
    rate: text("[aria-label='The real trick'] dl > div:nth-child(2) dd:last-child"),
  };
})()"""

EXPECTED = {
    "before": "Go!",
    "has_left": True,
    "tab": "visible",
    "after": "Interrupted, not counted",
    "rate": "0 of 0",
}


class Chromium:
    """One tab, which is worked through the DevTools protocol on file descriptors 3 and 4."""

    def __init__(self, profile):
        names = [os.environ.get("CHROME_PATH"), os.environ.get("CHROME")]
        names += ["chromium", "chromium-browser", "google-chrome", "chrome-headless-shell"]
        program = next((name for name in names if name and shutil.which(name)), None)
        if program is None:
            sys.exit("Chromium wasn't found. Put it on PATH, or set CHROME_PATH.")
        flags = ["--headless", "--no-sandbox", "--disable-background-networking"]
        flags += ["--remote-debugging-pipe", "--user-data-dir=" + profile]
        self.process = subprocess.Popen(
            ["sh", "-c", 'exec "$@" 3<&0 4>&1 >/dev/null 2>&1', "sh", program, *flags],
            stdin=subprocess.PIPE,
            stdout=subprocess.PIPE,
        )
        self.ids = itertools.count(1)
        self.tab = {}
        target = self.call("Target.createTarget", url="about:blank")
        self.tab = self.call("Target.attachToTarget", flatten=True, **target)
        self.call("Page.enable")

    def call(self, method, **params):
        request = {"id": next(self.ids), "method": method, "params": params, **self.tab}
        self.process.stdin.write(json.dumps(request).encode() + b"\0")
        self.process.stdin.flush()
        while (reply := self.receive()).get("id") != request["id"]:
            pass
        if "error" in reply or "exceptionDetails" in reply["result"]:
            sys.exit(f"{method} failed: {reply}")
        return reply["result"]

    def receive(self):
        message = bytearray()
        while (byte := self.process.stdout.read(1)) != b"\0":
            message += byte or sys.exit("Chromium has quit.")
        return json.loads(message)

    def run(self, script):
        options = {"awaitPromise": True, "returnByValue": True}
        return self.call("Runtime.evaluate", expression=script, **options)["result"].get("value")

    def close(self):
        self.process.terminate()
        self.process.wait()


def main():
    signal.signal(signal.SIGALRM, lambda *_: sys.exit("The page took too long."))
    signal.alarm(120)
    files = functools.partial(http.server.SimpleHTTPRequestHandler, directory=os.environ["SITE"])
    server = http.server.ThreadingHTTPServer(("127.0.0.1", 0), files)
    threading.Thread(target=server.serve_forever, daemon=True).start()
    with tempfile.TemporaryDirectory(ignore_cleanup_errors=True) as profile:
        browser = Chromium(profile)
        try:
            store = f"localStorage.setItem('shelf', {json.dumps(json.dumps(SHELF))})"
            browser.call("Page.addScriptToEvaluateOnNewDocument", source=store)
            browser.call("Page.navigate", url=f"http://127.0.0.1:{server.server_port}/")
            browser.call("Page.bringToFront")
            found = browser.run(PLAY)
        finally:
            browser.close()

    if found != EXPECTED:
        sys.exit(f"expected {EXPECTED}\n   found {found}")


if __name__ == "__main__":
    main()
