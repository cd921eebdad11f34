#!/usr/bin/env -S python3 -B
"""No tap on the wall changes the song, and the stairs above it still play.

A phone moves a tap to the likeliest thing under the whole fingertip. A Stet test can't set how wide
that is.
"""
import json
import os
import unittest

from chromium import open_chromium

RADIUS = 12
MY_SONG = "major.ABCDEFG.2j3j4j5j.finished"


class Wall(unittest.TestCase):
    @classmethod
    def setUpClass(cls):
        cls.chromium = cls.enterClassContext(open_chromium(os.environ["SITE"]))

    def open_phone(self, link):
        self.tab = self.enterContext(self.chromium.open_tab(link))
        size = {"width": 390, "height": 844, "deviceScaleFactor": 1, "mobile": True}
        self.tab.call("Emulation.setDeviceMetricsOverride", **size)
        self.tab.call("Emulation.setTouchEmulationEnabled", enabled=True)
        self.wait_until_still()

    def wait_until_still(self):
        self.tab.wait_for_draw()
        moves = "Promise.allSettled(document.getAnimations().map(move => move.finished))"
        self.tab.evaluate(moves)

    def box(self, selector):
        element = f"document.querySelector({json.dumps(selector)})"
        return self.tab.evaluate(f"{element}.getBoundingClientRect().toJSON()")

    def tap(self, x, y):
        finger = {"x": x, "y": y, "radiusX": RADIUS, "radiusY": RADIUS}
        for kind, fingers in [("touchStart", [finger]), ("touchEnd", [])]:
            self.tab.call("Input.dispatchTouchEvent", type=kind, touchPoints=fingers)

    def expect_wall_to_change_nothing(self, is_empty):
        stage, plaque, column = map(self.box, [".stage", ".plaque", "[data-note=B3] rect"])
        if is_empty:
            self.tab.press("n")

        # Across the middle, clear of the faint lines, and along the edges by a stair or a key.
        rows = [
            ((column["top"] + column["bottom"]) / 2 + 3, stage["left"], stage["right"], 2),
            (column["top"] + 1, column["left"], plaque["left"], 2),
            (plaque["top"] + 1, plaque["left"], stage["right"], 5),
            (stage["bottom"] - 3, column["left"], stage["right"], 5),
        ]
        before = self.tab.tally()
        for y, left, right, gap in rows:
            for x in range(int(left) + 2, int(right), gap):
                self.tap(x, y)
            self.assertEqual(self.tab.tally(), before, f"after the taps at y = {y:.0f}")

    def test_the_wall_of_a_finished_song(self):
        self.open_phone(MY_SONG)
        self.expect_wall_to_change_nothing(is_empty=False)

    def test_an_empty_wall(self):
        self.open_phone(MY_SONG)
        self.expect_wall_to_change_nothing(is_empty=True)

    def test_each_stair_plays_from_its_name_down_to_the_wall(self):
        self.open_phone("")
        wall_top = self.box(".plaque")["top"]
        names = self.tab.evaluate(
            """[...document.querySelectorAll('.playable text')]
                .map(name => [name.textContent, name.getBoundingClientRect().toJSON()])""",
        )
        self.assertEqual(len(names), 10)
        for level_of in [lambda box: box["bottom"], lambda _: wall_top - RADIUS]:
            for name, box in names:
                self.tap(box["left"] + box["width"] / 2, level_of(box))
                self.assertEqual(self.tab.shown_notes()[0], name)


unittest.main()
