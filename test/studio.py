"""Records the sound that the built page makes in Chromium.

A Stet test runs outside the browser, so it can't hear Web Audio. Here the page's AudioContext is an
offline one, which is stopped for each key press. So a recording's timing is exact, however slow the
machine is.
"""
import array
import base64
import cmath
import contextlib
import dataclasses
import functools
import http.server
import json
import math
import os
import subprocess
import tempfile
import threading

RATE = 24_000

# Runs in the page before its own script.
TAPE = """(rate, seconds) => {
  const tape = new OfflineAudioContext(2, Math.ceil(rate * seconds), rate)
  const resume = tape.resume.bind(tape)
  let rendered
  const roll = () => { if (rendered) resume(); else rendered = tape.startRendering() }
  const find = selector => document.querySelector(selector)

  tape.resume = async () => {}
  window.AudioContext = function () { return tape }
  window.studio = {
    async rollTo(time) {
      if (time <= tape.currentTime) return
      const stopped = tape.suspend(time)
      roll()
      await stopped
    },
    async shownNotes() {
      do await new Promise(requestAnimationFrame); while (!find(".has-player"))
      const asked = find(".column[aria-pressed=true]")?.dataset.note
      return [find(".has-player").textContent, asked ?? find(".has-partner").textContent]
    },
    async finish() {
      roll()
      const sound = await rendered
      const [left, right] = [sound.getChannelData(0), sound.getChannelData(1)]
      const bytes = new Uint8Array(left.map((sample, at) => (sample + right[at]) / 2).buffer)
      return btoa(Array.from(bytes, byte => String.fromCharCode(byte)).join(""))
    },
  }
}"""


@dataclasses.dataclass
class Recording:
    samples: array.array  # The two channels, mixed. Full scale is 1.
    shown: list  # After each press, the names of the player's note and Contra's.

    def between(self, start, end):
        return self.samples[round(start * RATE) : round(end * RATE)]

    def peak(self, start, end):
        return max(map(abs, self.between(start, end)))

    def tone(self, hertz, start, end):
        """The amplitude at this frequency, through a Hann window."""
        part = self.between(start, end)
        turn = -1j * math.tau * hertz / RATE
        total = sum(
            sample * (1 - math.cos(math.tau * at / len(part))) * cmath.exp(turn * at)
            for at, sample in enumerate(part)
        )
        return 2 * abs(total) / len(part)


class Studio:
    def __init__(self, chromium, origin):
        self.chromium, self.origin, self.unread, self.calls = chromium, origin, b"", 0

    @contextlib.contextmanager
    def open_tab(self, link, seconds):
        """The page in a new profile, with this many seconds of tape."""
        profile = self.call("Target.createBrowserContext")
        target = self.call("Target.createTarget", url="about:blank", **profile)
        tab = self.call("Target.attachToTarget", flatten=True, **target)["sessionId"]
        self.call("Page.enable", tab)
        setup = f"({TAPE})({RATE}, {seconds})"
        self.call("Page.addScriptToEvaluateOnNewDocument", tab, source=setup)
        self.call("Page.navigate", tab, url=f"{self.origin}/#{link}")
        while self.receive().get("method") != "Page.loadEventFired":
            pass

        self.evaluate(tab, "studio.shownNotes()")
        yield tab
        self.call("Target.disposeBrowserContext", **profile)

    def record(self, presses, seconds, link=""):
        """Each press is a time and a key, or a time and a selector in brackets to click."""
        with self.open_tab(link, seconds) as tab:
            shown = []
            for time, key in presses:
                self.evaluate(tab, f"studio.rollTo({time})")
                self.press(tab, key)
                shown.append(self.evaluate(tab, "studio.shownNotes()"))

            samples = array.array("f", base64.b64decode(self.evaluate(tab, "studio.finish()")))

        return Recording(samples, shown)

    def press(self, tab, key):
        if key.startswith("["):
            click = 'dispatchEvent(new MouseEvent("click", { bubbles: true }))'
            self.evaluate(tab, f"document.querySelector({json.dumps(key)}).{click}")
            return

        code = "Semicolon" if key == ";" else f"Key{key.upper()}" if len(key) == 1 else key
        for kind in ["keyDown", "keyUp"]:
            self.call("Input.dispatchKeyEvent", tab, type=kind, key=key, code=code)

    def evaluate(self, tab, code):
        reply = self.call(
            "Runtime.evaluate", tab, expression=code, awaitPromise=True, returnByValue=True
        )
        assert "exceptionDetails" not in reply, reply
        return reply["result"].get("value")

    def call(self, method, tab=None, **params):
        """Makes one call of Chromium's DevTools protocol."""
        self.calls += 1
        message = {"id": self.calls, "method": method, "params": params}
        if tab:
            message["sessionId"] = tab
        self.chromium.stdin.write(json.dumps(message).encode() + b"\0")
        self.chromium.stdin.flush()
        while (reply := self.receive()).get("id") != self.calls:
            pass

        assert "error" not in reply, reply
        return reply["result"]

    def receive(self):
        while b"\0" not in self.unread:
            more = self.chromium.stdout.read1(1 << 20)
            assert more, "Chromium has stopped"
            self.unread += more

        message, _, self.unread = self.unread.partition(b"\0")
        return json.loads(message)


class QuietFiles(http.server.SimpleHTTPRequestHandler):
    def log_message(self, *_):
        pass


@contextlib.contextmanager
def open_studio(site):
    files = functools.partial(QuietFiles, directory=site)
    server = http.server.ThreadingHTTPServer(("127.0.0.1", 0), files)
    threading.Thread(target=server.serve_forever, daemon=True).start()
    with tempfile.TemporaryDirectory(ignore_cleanup_errors=True) as profile:
        # The protocol's pipes have to be descriptors 3 and 4. Chromium ends when they close.
        command = ["sh", "-c", 'exec "$@" 3<&0 4>&1 </dev/null >/dev/null 2>&1', "sh"]
        command += [os.environ.get("CHROME_PATH", "chromium"), f"--user-data-dir={profile}"]
        command += ["--headless", "--remote-debugging-pipe", "--disable-background-networking"]
        if os.geteuid() == 0:
            command.append("--no-sandbox")  # Chromium won't start as root without this.
        with subprocess.Popen(command, stdin=subprocess.PIPE, stdout=subprocess.PIPE) as chromium:
            yield Studio(chromium, f"http://127.0.0.1:{server.server_port}")
