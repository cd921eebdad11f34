import test_tabs { BrowserTab, css, open_tab }
import ../helpers { SilentSpeaker, play_keys, written }
import ../sound/speaker { Speaker }

with test_tabs, Speaker = SilentSpeaker {}

fn place_of(tab: BrowserTab, keeper: Str) -> Text { tab.attribute(css(keeper), "style") else "" }

test "each doorkeeper stands on its own note" {
  tab = open_tab("/")
  play_keys(tab, "df")

  // A2 is one step and two semitones up the stairs, and F4 is 13 steps and 22 semitones up.
  expect place_of(tab, "#partner").contains("translate(143px, 312px)")
  expect place_of(tab, "#player").contains("translate(647px, 212px)")
}

test "the partner looks flustered only while it's cornered" {
  tab = open_tab("/")
  play_keys(tab, "dfgh")
  expect tab.count(css(".contra.cornered")) == 1
  play_keys(tab, "j")
  expect tab.count(css(".contra.cornered")) == 0
}

test "a click on a step plays it, if it's in the player's range" {
  tab = open_tab("/")
  tab.click(css(".stair text", text: "G4"))
  tab.click(css(".stair text", text: "B3"))
  expect written(tab) == ["G4 over C3"]
}

test "a long speech doesn't cover the partner" {
  tab = open_tab("/#dorian.ABCDEFG.7j6j5j4j2j0j")
  expect tab.count(css(".label.broken")) == 2
  expect not tab.bounding_box(css(".bubble")).overlaps(tab.bounding_box(css(".contra .face")))
}

test "each doorkeeper faces the way that it has just moved" {
  tab = open_tab("/")
  play_keys(tab, "df")
  expect tab.count(css("#partner .left")) == 1 and tab.count(css("#player .left")) == 0
  play_keys(tab, "d")
  expect tab.count(css("#partner .left")) == 0 and tab.count(css("#player .left")) == 1
}
