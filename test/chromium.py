"""Opens the built page in Chromium, for the scripts beside this file."""
import contextlib
import dataclasses
import functools
import http.server
import json
import os
import subprocess
import tempfile
import threading

SHOWN_NOTES = """(async () => {
  const find = selector => document.querySelector(selector)
  do await new Promise(requestAnimationFrame); while (!find(".has-player"))
  const asked = find(".column[aria-pressed=true]")?.dataset.note
  return [find(".has-player").textContent, asked ?? find(".has-partner").textContent]
})()"""


class Chromium:
    def __init__(self, process, origin):
        self.process, self.origin, self.unread, self.calls = process, origin, b"", 0

    @contextlib.contextmanager
    def open_tab(self, link, setup=""):
        """The page in a new profile. The script `setup` runs before the page's own."""
        profile = self.call("Target.createBrowserContext")
        target = self.call("Target.createTarget", url="about:blank", **profile)
        tab = Tab(self, self.call("Target.attachToTarget", flatten=True, **target)["sessionId"])
        tab.call("Page.enable")
        tab.call("Page.addScriptToEvaluateOnNewDocument", source=setup)
        tab.call("Page.navigate", url=f"{self.origin}/#{link}")
        while self.receive().get("method") != "Page.loadEventFired":
            pass

        tab.wait_for_draw()
        yield tab
        self.call("Target.disposeBrowserContext", **profile)

    def call(self, method, session=None, **params):
        """Makes one call of Chromium's DevTools protocol."""
        self.calls += 1
        message = {"id": self.calls, "method": method, "params": params}
        if session:
            message["sessionId"] = session
        self.process.stdin.write(json.dumps(message).encode() + b"\0")
        self.process.stdin.flush()
        while (reply := self.receive()).get("id") != self.calls:
            pass

        assert "error" not in reply, reply
        return reply["result"]

    def receive(self):
        while b"\0" not in self.unread:
            more = self.process.stdout.read1(1 << 20)
            assert more, "Chromium has stopped"
            self.unread += more

        message, _, self.unread = self.unread.partition(b"\0")
        return json.loads(message)


@dataclasses.dataclass
class Tab:
    chromium: Chromium
    session: str

    def call(self, method, **params):
        return self.chromium.call(method, self.session, **params)

    def evaluate(self, code):
        reply = self.call(
            "Runtime.evaluate", expression=code, awaitPromise=True, returnByValue=True
        )
        assert "exceptionDetails" not in reply, reply
        return reply["result"].get("value")

    def press(self, key):
        """Presses a key, or clicks what matches a selector in brackets."""
        if key.startswith("["):
            click = 'dispatchEvent(new MouseEvent("click", { bubbles: true }))'
            self.evaluate(f"document.querySelector({json.dumps(key)}).{click}")
            return

        code = "Semicolon" if key == ";" else f"Key{key.upper()}" if len(key) == 1 else key
        for kind in ["keyDown", "keyUp"]:
            self.call("Input.dispatchKeyEvent", type=kind, key=key, code=code)

    def shown_notes(self):
        """At the next draw, the player's note, and Contra's or the one that's asked about."""
        return self.evaluate(SHOWN_NOTES)

    def wait_for_draw(self):
        self.shown_notes()

    def tally(self):
        self.wait_for_draw()
        return self.evaluate("document.querySelector('.tally').textContent")


class QuietFiles(http.server.SimpleHTTPRequestHandler):
    def log_message(self, *_):
        pass


@contextlib.contextmanager
def open_chromium(site):
    files = functools.partial(QuietFiles, directory=site)
    server = http.server.ThreadingHTTPServer(("127.0.0.1", 0), files)
    threading.Thread(target=server.serve_forever, daemon=True).start()
    with tempfile.TemporaryDirectory(ignore_cleanup_errors=True) as profile:
        # The protocol's pipes have to be descriptors 3 and 4. Chromium ends when they close.
        command = ["sh", "-c", 'exec "$@" 3<&0 4>&1 </dev/null >/dev/null 2>&1', "sh"]
        command += [os.environ.get("CHROME_PATH", "chromium"), f"--user-data-dir={profile}"]
        command += ["--headless", "--remote-debugging-pipe", "--disable-background-networking"]
        if os.geteuid() == 0:
            command.append("--no-sandbox")  # Chromium won't start as root without this.
        with subprocess.Popen(command, stdin=subprocess.PIPE, stdout=subprocess.PIPE) as process:
            yield Chromium(process, f"http://127.0.0.1:{server.server_port}")
