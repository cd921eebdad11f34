#!/usr/bin/env -S python3 -B
"""What's heard is the two notes that the page shows, and Mute silences all of it."""
import math
import os
import random
import unittest

from chromium import open_chromium
from studio import record

# A tone at least this strong is there, and one that's weaker than the second isn't.
CLEAR, FAINT = 0.01, 0.003

# No sample of a silence is this large. It's 80 dB below full scale.
SILENCE = 0.0001

# Every semitone of the stairs, from G2 to E5.
STAIRS = [440 * 2 ** (above_a4 / 12) for above_a4 in range(-26, 8)]


# These sound a chord, once the duet has begun.
SOUNDING = [*"asdfghjkl;", "ArrowLeft", "[data-note=D3]"]


def hertz_of(name):
    above_c = "C D EF G A B".index(name[0]) - name.count("♭")
    return 440 * 2 ** (int(name[-1]) - 4 + (above_c - 9) / 12)


def is_partial_of(note, hertz):
    nearest = max(1, round(hertz / note)) * note
    return abs(12 * math.log2(hertz / nearest)) < 0.5


class Sound(unittest.TestCase):
    @classmethod
    def setUpClass(cls):
        cls.chromium = cls.enterClassContext(open_chromium(os.environ["SITE"]))

    def expect_chord(self, take, struck, names):
        """Both notes sound, and no other note does. It listens once the attack is over."""
        notes = [hertz_of(name) for name in names]
        start, end = struck + 0.25, struck + 0.85
        for name, hertz in zip(names, notes):
            self.assertGreater(take.tone(hertz, start, end), CLEAR, f"no {name} in {names}")
        for hertz in STAIRS:
            if not any(is_partial_of(note, hertz) for note in notes):
                self.assertLess(take.tone(hertz, start, end), FAINT, f"{hertz:.1f} Hz in {names}")

    def test_an_opening_e4_sounds_with_c3(self):
        take = record(self.chromium, [(0, "d")], seconds=1)
        self.assertGreater(take.tone(329.6, 0.25, 0.85), CLEAR)
        self.assertGreater(take.tone(130.8, 0.25, 0.85), CLEAR)

    def test_each_chord_is_the_two_notes_that_are_shown(self):
        keys = [*"asdfghjkl;", "ArrowLeft", "[data-note=G2]", "[data-note=D4]"]
        for scale in ["major", "dorian", "minor", "harmonic"]:
            with self.subTest(scale):
                # A link needs a note, which is cleared at once.
                presses = [(0, "n"), *enumerate(keys)]
                take = record(self.chromium, presses, len(keys), link=f"{scale}.ABCDEFG.0j")
                chords = take.shown[1:]
                self.assertEqual(len({player for player, _ in chords}), 10)
                for struck, names in enumerate(chords):
                    self.expect_chord(take, struck, names)

    def test_mute_cuts_off_a_chord_and_unmute_does_not_bring_it_back(self):
        take = record(self.chromium, [(0, "d"), (0.2, "m"), (0.5, "m"), (1, "f")], seconds=2)
        self.assertGreater(take.peak(0.15, 0.2), CLEAR)
        self.assertLess(take.peak(0.3, 0.99), SILENCE)
        self.expect_chord(take, 1, ["F4", "A2"])

    def test_mute_silences_whatever_was_played_and_the_next_note_is_as_usual(self):
        for seed in range(8):
            with self.subTest(seed=seed):
                self.expect_mute_to_silence(random.Random(seed))

    def expect_mute_to_silence(self, chance):
        presses = []

        def press(keys):
            for key in keys:
                last = presses[-1][0] if presses else 0
                presses.append((last + chance.choice([0.01, 0.03, 0.12, 0.3]), key))
            return presses[-1][0]

        # In each round, the first four notes corner Contra, whose second knock is still to come.
        silences = []
        for _ in range(2):
            press([*"ndfgh", *chance.choices(SOUNDING, k=chance.choice([0, 0, 1, 3]))])
            muted = press("m")
            unmuted = press([*chance.choices(SOUNDING, k=chance.randrange(3)), "m"])
            presses.append((unmuted + chance.choice([0.15, 1]), "n"))
            silences.append((muted + 0.1, presses[-1][0]))

        key = chance.choice("asdfghjkl;")
        struck = press(["g", "m", "m", "n", key])
        take = record(self.chromium, presses, seconds=struck + 1)
        for start, end in silences:
            self.assertLess(take.peak(start, end), SILENCE, f"from {start:.2f} s in {presses}")

        # The echo colors each tone, so these would differ without it.
        usual = record(self.chromium, [(1, key)], seconds=2)
        self.expect_chord(take, struck, usual.shown[0])
        for hertz in map(hertz_of, usual.shown[0]):
            heard, expected = take.tone(hertz, struck, struck + 1), usual.tone(hertz, 1, 2)
            self.assertAlmostEqual(heard / expected, 1, delta=0.03)


unittest.main()
