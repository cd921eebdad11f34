#!/usr/bin/env -S python3 -B
"""A song of 1,000 notes is finished within a second, and is then as quick to look through."""
import os
import random
import statistics
import time
import unittest

from chromium import open_chromium


class Speed(unittest.TestCase):
    @classmethod
    def setUpClass(cls):
        cls.chromium = cls.enterClassContext(open_chromium(os.environ["SITE"]))

    def seconds_for(self, tab, key):
        """From the press until the page has drawn what came of it."""
        start = time.monotonic()
        tab.press(key)
        tab.wait_for_draw()
        return time.monotonic() - start

    def usual_seconds_to_look(self, tab):
        keys = ["ArrowRight"] * 5 + ["ArrowLeft"] * 10 + ["ArrowRight"] * 5
        return statistics.median(self.seconds_for(tab, key) for key in keys)

    def test_a_thousand_notes(self):
        notes = "".join(f"{step}z" for step in random.Random(1).choices(range(10), k=1000))

        # The rules take longest when the first few bar little, and no rules leave the most choices.
        for rules, opening in [("ABCDEFG", ""), ("BCDFAEG", ""), ("abcdefg", ""), ("aBCDEFG", ".opening-h")]:
            link = f"major.{rules}.{notes}{opening}"
            with self.subTest(rules), self.chromium.open_tab(link) as tab:
                improvised = self.usual_seconds_to_look(tab)

                # Other scripts run beside this one, so it takes the quickest of three tries.
                tries = [self.seconds_for(tab, "e") for _ in range(5)][::2]
                self.assertLess(min(tries), 1)
                self.assertRegex(tab.tally(), "^1,000 notes .* changed$")

                # Planning the line again at each beat would take several times as long.
                self.assertLess(self.usual_seconds_to_look(tab), 3 * improvised)


unittest.main()
