"""Records the sound that the built page makes in Chromium.

A Stet test runs outside the browser, so it can't hear Web Audio. Here the page's AudioContext is an
offline one, which is stopped for each key press. So a recording's timing is exact, however slow the
machine is.
"""
import array
import base64
import cmath
import dataclasses
import math

RATE = 24_000

# Runs in the page before its own script.
TAPE = """(rate, seconds) => {
  const tape = new OfflineAudioContext(2, Math.ceil(rate * seconds), rate)
  const resume = tape.resume.bind(tape)
  let rendered
  const roll = () => { if (rendered) resume(); else rendered = tape.startRendering() }

  tape.resume = async () => {}
  window.AudioContext = function () { return tape }
  window.studio = {
    async rollTo(time) {
      if (time <= tape.currentTime) return
      const stopped = tape.suspend(time)
      roll()
      await stopped
    },
    async finish() {
      roll()
      const sound = await rendered
      const [left, right] = [sound.getChannelData(0), sound.getChannelData(1)]
      const bytes = new Uint8Array(left.map((sample, at) => (sample + right[at]) / 2).buffer)
      return btoa(Array.from(bytes, byte => String.fromCharCode(byte)).join(""))
    },
  }
}"""


@dataclasses.dataclass
class Recording:
    samples: array.array  # The two channels, mixed. Full scale is 1.
    shown: list  # After each press, the names of the player's note and Contra's.

    def between(self, start, end):
        return self.samples[round(start * RATE) : round(end * RATE)]

    def peak(self, start, end):
        return max(map(abs, self.between(start, end)))

    def tone(self, hertz, start, end):
        """The amplitude at this frequency, through a Hann window."""
        part = self.between(start, end)
        turn = -1j * math.tau * hertz / RATE
        total = sum(
            sample * (1 - math.cos(math.tau * at / len(part))) * cmath.exp(turn * at)
            for at, sample in enumerate(part)
        )
        return 2 * abs(total) / len(part)


def record(chromium, presses, seconds, link=""):
    """Plays the page onto this many seconds of tape. Each press is a time and a key."""
    with chromium.open_tab(link, setup=f"({TAPE})({RATE}, {seconds})") as tab:
        shown = []
        for time, key in presses:
            tab.evaluate(f"studio.rollTo({time})")
            tab.press(key)
            shown.append(tab.shown_notes())

        samples = array.array("f", base64.b64decode(tab.evaluate("studio.finish()")))

    return Recording(samples, shown)
