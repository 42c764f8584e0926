"""Lets the scripts beside it play the built site in Chromium."""
import contextlib
import functools
import http.server
import itertools
import json
import os
import shutil
import signal
import subprocess
import sys
import tempfile
import threading


class Chromium:
    """One tab, which is worked through the DevTools protocol on file descriptors 3 and 4."""

    def __init__(self, profile, address):
        self.address = address
        names = [os.environ.get("CHROME_PATH"), os.environ.get("CHROME")]
        names += ["chromium", "chromium-browser", "google-chrome", "chrome-headless-shell"]
        program = next((name for name in names if name and shutil.which(name)), None)
        if program is None:
            sys.exit("Chromium wasn't found. Put it on PATH, or set CHROME_PATH.")
        flags = ["--headless", "--no-sandbox", "--disable-background-networking"]
        flags += ["--remote-debugging-pipe", "--user-data-dir=" + profile]
        self.process = subprocess.Popen(
            ["sh", "-c", 'exec "$@" 3<&0 4>&1 >/dev/null 2>&1', "sh", program, *flags],
            stdin=subprocess.PIPE,
            stdout=subprocess.PIPE,
        )
        self.ids = itertools.count(1)
        self.tab = {}
        target = self.call("Target.createTarget", url="about:blank")
        self.tab = self.call("Target.attachToTarget", flatten=True, **target)
        self.call("Page.enable")

    def send(self, method, **params):
        """Doesn't wait for the reply, which a busy page would hold up."""
        request = {"id": next(self.ids), "method": method, "params": params, **self.tab}
        self.process.stdin.write(json.dumps(request).encode() + b"\0")
        self.process.stdin.flush()
        return request["id"]

    def call(self, method, **params):
        request_id = self.send(method, **params)
        while (reply := self.receive()).get("id") != request_id:
            pass
        if "error" in reply or "exceptionDetails" in reply["result"]:
            sys.exit(f"{method} failed: {reply}")
        return reply["result"]

    def receive(self):
        message = bytearray()
        while (byte := self.process.stdout.read(1)) != b"\0":
            message += byte or sys.exit("Chromium has quit.")
        return json.loads(message)

    def load(self):
        self.call("Page.navigate", url=self.address)
        self.call("Page.bringToFront")

    def run(self, script):
        options = {"awaitPromise": True, "returnByValue": True}
        return self.call("Runtime.evaluate", expression=script, **options)["result"].get("value")

    def close(self):
        self.process.terminate()
        self.process.wait()


@contextlib.contextmanager
def blank_tab(time_limit):
    """Serves the site, and gives a tab in a new profile. The limit is in seconds."""
    signal.signal(signal.SIGALRM, lambda *_: sys.exit("The page took too long."))
    signal.alarm(time_limit)
    files = functools.partial(http.server.SimpleHTTPRequestHandler, directory=os.environ["SITE"])
    server = http.server.ThreadingHTTPServer(("127.0.0.1", 0), files)
    threading.Thread(target=server.serve_forever, daemon=True).start()
    with tempfile.TemporaryDirectory(ignore_cleanup_errors=True) as profile:
        browser = Chromium(profile, f"http://127.0.0.1:{server.server_port}/")
        try:
            yield browser
        finally:
            browser.close()
