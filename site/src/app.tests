// The page as a whole. Each part of it has its tests beside its code.
import test_tabs { css, open_tab, role, wait }
import ./helpers { SilentSpeaker, headline, heard, line, open_phone, reason, standing, written }

with test_tabs, Speaker = SilentSpeaker {}

test "README's first duet runs as shown" {
  tab = open_tab("/")
  var said = List<Text>()
  for letter in "dfghe".chars {
    tab.press("{letter}")
    said.push("{standing(tab)}: {headline(tab)} {reason(tab)}")
  }

  expect said == [
    "E4 C3: You begin on E4, so I begin on C3. Of my 7 legal notes, I like C3 best.",
    "F4 A2: You go up, so I go down to A2. I wanted B2, but it would clash with your F4 (a diminished fifth). A2 is my only legal note.",
    "G4 G2: You go up, so I go down to G2. G2 is my only legal note.",
    "A4 C3: Cornered! I break “Be contrary”. No note is legal. C3 does the least harm, though it has to follow you up.",
    "E4 G3: You begin on E4, so I begin on G3. With C3, I’d break “Be contrary” more often.",
  ]
  expect line(tab) == "G3 F3 E3 C3"
  tab.press("n")
  expect written(tab).is_empty()
}

test "the page fits a phone, where a tap plays just one note" {
  tab = open_phone(360, 740)
  keys_top = tab.bounding_box(css(".keys")).y
  for name in ["E4", "F4", "G4", "A4"] { tab.tap(role(:button, name)) }
  expect heard() == ["330/131", "349/110", "392/98", "440/131!"]
  expect tab.bounding_box(css(".keys")).y == keys_top
  expect not tab.overflows_horizontally(css("html"))
}

test "a laptop shows the figures under the score" {
  set_time_limit(120s)
  tab = open_tab("/")
  tab.resize(1366, 768)
  tab.click("Ode to Joy")
  wait(20s)
  expect tab.bounding_box(css(".page")).y == 0.0
  expect tab.bounding_boxes(css(".figure")).all(figure => figure.y + figure.height <= 768.0)
}

// A long score has a scroll bar, which takes no room in a test's browser.
const scroll_bar = 12.0

test "the stage, the keys and the whole score fit any laptop, with no scrolling" {
  set_time_limit(120s)
  has_touch_screen = each(false, true)

  // The last has the longest tally, with hundreds in each of its counts.
  address = each(
    "/",
    "/#major.ABCDEFG.{"2a3a4a5a".repeat(30)}",
    "/#major.ABCDEFG.{"0a1a2a3a4a5a6a7a8a9a".repeat(100)}.finished",
  )
  tab = if has_touch_screen { open_phone(1280, 800, address: address) } else { open_tab(address) }
  for width in [1150, 1200, 1280, 1366, 1440, 1920] {
    for height in [768, 800, 864, 1080] {
      tab.resize(width, height)
      page = tab.bounding_box(css(".page"))
      expect page.y == 0.0 and page.height + scroll_bar <= F64(height)
      for part in [".stage", ".keys", ".sheet"].map(selector => tab.bounding_box(css(selector))) {
        expect 0.0 <= part.y and part.y + part.height + scroll_bar <= F64(height)
      }

      expect not tab.overflows_horizontally(css("html"))
    }
  }
}

test "random use never breaks the page" {
  set_time_limit(180s)
  tab = open_tab("/#harmonic.GFEDCBA.2j3j4j5j")
  tab.run_random_steps(80)
}
