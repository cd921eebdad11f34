import test_tabs { css, open_tab, role, wait }
import ./helpers { SilentSpeaker, headline, heard, open_phone, play_keys, standing }

with test_tabs, Speaker = SilentSpeaker {}

test "the partner answers a key at once, and says why" {
  tab = open_tab("/")
  expect headline(tab) == "I’m Contra, and I disagree."
  play_keys(tab, "df")
  expect standing(tab) == "F4 A2"
  expect tab.texts(css(".bubble p")) == [
    "You go up, so I go down to A2.",
    "I wanted B2, but it would clash with your F4 (a diminished fifth). A2 is my only legal note.",
    "A2 and F4 make a minor sixth plus an octave: 12 steps, 20 semitones.",
  ]
}

test "the partner calls two octaves just that" {
  tab = open_tab("/")
  play_keys(tab, "j")
  expect tab.texts(css(".measure")) == ["B2 and B4 make two octaves: 14 steps, 24 semitones."]
  tab.click("Clear")
  play_keys(tab, "d")
  expect tab.texts(css(".measure"))
    == ["C3 and E4 make a major third plus an octave: 9 steps, 16 semitones."]
}

test "the home row plays the ten notes in order" {
  tab = open_tab("/")
  var played = List<Text>()
  for letter in "asdfghjkl;".chars {
    tab.press("{letter}")
    played.append(tab.texts(css(".has-player")))
  }

  expect played.join(" ") == "C4 D4 E4 F4 G4 A4 B4 C5 D5 E5"
}

test "a key on the screen plays once, by pointer or by Enter" {
  tab = open_tab("/")
  tab.click(role(:button, "E4"))
  expect headline(tab) == "You begin on E4, so I begin on C3."
  tab.press_in(role(:button, "F4"), "enter")
  expect headline(tab) == "You go up, so I go down to A2."
}

test "a held key plays once, and the browser's shortcuts play nothing" {
  tab = open_tab("/")
  tab.key_down("d")
  tab.key_repeat("d")
  tab.key_up("d")
  tab.press("ctrl+f")
  expect headline(tab) == "You begin on E4, so I begin on C3."
}

test "the arrows walk the stairs, and stop at the end of the range" {
  tab = open_tab("/")
  tab.press("up")
  tab.press("down")
  expect headline(tab) == "You begin on C4, so I begin on C3."
  tab.press("up")
  expect standing(tab) == "D4 B2"
}

test "a rising scale corners the partner, which names the rule" {
  tab = open_tab("/")
  play_keys(tab, "asdfgh")
  expect headline(tab) == "Cornered! I break “Be contrary”."
  expect standing(tab) == "A4 C3"
}

test "both voices sound at their pitches, with a knock for a corner" {
  tab = open_tab("/")
  play_keys(tab, "dfgh")
  expect heard() == ["330/131", "349/110", "392/98", "440/131!"]
}

test "a muted duet goes on in silence" {
  tab = open_tab("/")
  tab.click("Mute")
  play_keys(tab, "d")
  tab.press("m")
  play_keys(tab, "f")
  expect heard() == ["349/110"]
}

test "each key says how many legal replies it would leave" {
  tab = open_tab("/")
  play_keys(tab, "dfg")

  // From G2 the partner can reach no higher than D3, and when the player climbs it can only stay.
  // It stands on an octave, which bars C3 under C4.
  expect tab.texts(css(".ways-out")) == [
    "1 way out",
    "2 ways out",
    "3 ways out",
    "2 ways out",
    "2 ways out",
    "Trap!",
    "1 way out",
    "Trap!",
    "1 way out",
    "1 way out",
  ]
}

test "the help lists the shortcuts, and no notes are played while it's open" {
  tab = open_tab("/")
  tab.press("?")
  expect tab.has_text(role(:dialog, "How to play"), "Play the duet back, or stop")
  play_keys(tab, "d")
  tab.click("Got it")
  play_keys(tab, "g")
  expect heard() == ["392/131"]
}

test "the help fits a laptop" {
  tab = open_tab("/")
  tab.resize(1150, 768)
  tab.press("?")
  wait(1s)
  expect tab.bounding_box(role(:dialog, "How to play")).height < 700.0
}

test "the keys still play after the focused button has been disabled" {
  tab = open_tab("/")
  tab.click(role(:button, "E4"))
  tab.click("Clear")
  play_keys(tab, "g")
  expect standing(tab) == "G4 C3"
}

test "the page fits a phone, where a tap plays just one note" {
  tab = open_phone(360, 740)
  keys_top = tab.bounding_box(css(".keys")).y
  for name in ["E4", "F4", "G4", "A4"] { tab.tap(role(:button, name)) }
  expect heard() == ["330/131", "349/110", "392/98", "440/131!"]
  expect tab.bounding_box(css(".keys")).y == keys_top
  expect not tab.overflows_horizontally(css("html"))
}

test "a laptop shows the figures under the score" {
  set_time_limit(120s)
  tab = open_tab("/")
  tab.resize(1366, 768)
  tab.click("Ode to Joy")
  wait(20s)
  expect tab.bounding_box(css(".page")).y == 0.0
  expect tab.bounding_boxes(css(".figure")).all(figure => figure.y + figure.height <= 768.0)
}

// A long score has a scroll bar, which takes no room in a test's browser.
const scroll_bar = 12.0

test "the stage, the keys and the whole score fit any laptop, with no scrolling" {
  set_time_limit(120s)
  has_touch_screen = each(false, true)

  // The last has the longest tally, with hundreds in each of its counts.
  address = each(
    "/",
    "/#major.ABCDEFG.{"2a3a4a5a".repeat(30)}",
    "/#major.ABCDEFG.{"0a1a2a3a4a5a6a7a8a9a".repeat(100)}.finished",
  )
  tab = if has_touch_screen { open_phone(1280, 800, address: address) } else { open_tab(address) }
  for width in [1150, 1200, 1280, 1366, 1440, 1920] {
    for height in [768, 800, 864, 1080] {
      tab.resize(width, height)
      page = tab.bounding_box(css(".page"))
      expect page.y == 0.0 and page.height + scroll_bar <= F64(height)
      for part in [".stage", ".keys", ".sheet"].map(selector => tab.bounding_box(css(selector))) {
        expect 0.0 <= part.y and part.y + part.height + scroll_bar <= F64(height)
      }

      expect not tab.overflows_horizontally(css("html"))
    }
  }
}

test "random use never breaks the page" {
  set_time_limit(180s)
  tab = open_tab("/#harmonic.GFEDCBA.2j3j4j5j")
  tab.run_random_steps(80)
}
