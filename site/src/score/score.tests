import test_tabs { BrowserTab, css, open_blank_tab, open_tab, wait }
import ../helpers {
  SilentSpeaker, headline, heard, open_phone, play_keys, shown_beat, shown_beat_name, standing,
  written,
}
import ../sound/speaker { Speaker }

with test_tabs, Speaker = SilentSpeaker {}

test "the score lists each beat, its interval and the tally" {
  tab = open_tab("/")
  expect tab.texts(css(".tally")) == ["Your duet will be written here."]
  expect tab.is_disabled("Undo") and tab.is_disabled("Clear")
  play_keys(tab, "asdfgh")
  expect written(tab) == [
    "C4 over C3",
    "D4 over B2",
    "E4 over A2",
    "F4 over A2",
    "G4 over G2",
    "A4 over C3, breaking “Be contrary”",
  ]
  expect tab.texts(css(".figure")) == ["8", "3", "5", "6", "8", "6!"]
  expect tab.texts(css(".tally")) == ["6 notes · 3 in opposite motion · 1 corner"]
}

test "notes sit on the right lines, with their flats and ledger lines" {
  tab = open_tab("/")
  tab.click("Minor")
  play_keys(tab, "da")
  expect written(tab) == ["E♭4 over C3", "C4 over E♭3"]

  // Lines are counted from the bottom. E4 is on the sixth, and C3 is between the second and third.
  expect tab.attribute(css(".beat:nth-of-type(1) .rule:nth-child(6)"), "y1") == "56"
  expect tab.attribute(css(".beat:nth-of-type(1) .player ellipse"), "cy") == "56"
  expect tab.attribute(css(".beat:nth-of-type(1) .partner ellipse"), "cy") == "101"
  expect tab.attribute(css(".beat:nth-of-type(2) .partner .path"), "y1") == "101"
  expect tab.count(css(".beat:nth-of-type(1) .player .flat")) == 1 and tab.count(css(".flat")) == 2
  expect tab.count(css(".beat:nth-of-type(2) .player .ledger")) == 1
    and tab.count(css(".ledger")) == 1
}

test "an earlier beat can be heard and explained again, and new notes still go on the end" {
  tab = open_tab("/")
  play_keys(tab, "dfg")
  tab.click("Beat 1: E4 over C3")
  tab.press("left")
  expect headline(tab) == "You begin on E4, so I begin on C3."
  tab.press("right")
  expect standing(tab) == "F4 A2" and heard()[3..] == ["330/131", "349/110"]
  play_keys(tab, "f")
  expect written(tab).last() == "F4 over A2" and written(tab).size == 4
  expect shown_beat_name(tab) == "Beat 4: F4 over A2"
}

test "the score's buttons share one line on a phone" {
  tab = open_phone(360, 800)
  for width in [360, 414, 480, 520, 580, 640] {
    tab.resize(width, 800)
    expect tab.bounding_box("Share").y == tab.bounding_box("Undo").y
  }
}

test "a long score scrolls to keep the shown beat in sight" {
  set_time_limit(120s)
  tab = open_tab("/")
  tab.resize(950, 800)
  play_keys(tab, "asdfghjk".repeat(3))
  expect is_shown_beat_in_sight(tab)
  for _ in 0..22 { tab.press("left") }
  expect is_shown_beat_in_sight(tab)
}

test "the last beat stays in sight when the window is narrowed" {
  set_time_limit(120s)
  tab = open_tab("/")
  tab.resize(each(1366, 800), 768)
  tab.click("Ode to Joy")
  wait(20s)
  tab.resize(390, 768)
  expect shown_beat_name(tab).starts_with("Beat 30:")
  expect is_shown_beat_in_sight(tab)
}

// What the player may have done with the score, just before the window changed.
type Handling = nothing | look_back | click_shown | click_earlier | scroll_to_start

test "whenever the window's width changes, the shown beat is in sight" {
  set_time_limit(120s)
  tab = open_score_of(each(12, 30, 150))
  handling = each(Handling.all)
  for width in [800, 390, 1366, 1365, 280, 1600, 1920, 320] {
    match handling {
      :nothing => {}
      :look_back => tab.press("left")
      :click_shown => tab.click(shown_beat)
      :click_earlier => tab.click(css(".beat:has(+ [aria-current=true])"))
      :scroll_to_start => tab.scroll_by(css("#beats"), -10_000.0, 0.0)
    }

    tab.resize(width, 1000)
    expect is_shown_beat_in_sight(tab)
  }
}

// A phone's window changes height whenever its address bar slides away.
test "a change of height alone leaves the score where it was scrolled to" {
  tab = open_score_of(30)
  tab.resize(390, 1000)
  tab.scroll_by(css("#beats"), -10_000.0, 0.0)
  tab.resize(390, 940)
  expect tab.bounding_box("Beat 1: C4 over C3").x == tab.bounding_box(css("#beats")).x
}

// The song is a kept one, since a link's toast would cover the score.
fn open_score_of(notes: Size) -> BrowserTab {
  tab = open_blank_tab()
  tab.store(:local, "song", "major.ABCDEFG.{"0a2a4a".repeat(notes / 3)}")
  tab.visit("/")
  tab
}

fn is_shown_beat_in_sight(tab: BrowserTab) -> Bool {
  sheet = tab.bounding_box(css("#beats"))
  beat = tab.bounding_box(shown_beat)
  sheet.x <= beat.x and beat.x + beat.width <= sheet.x + sheet.width
}

test "a duet of a thousand notes draws only what's near, wherever it's scrolled" {
  set_time_limit(120s)
  tab = open_tab("/#major.ABCDEFG.{"0a2a4a7a5a".repeat(200)}")
  play_keys(tab, "l")
  expect shown_beat_name(tab).starts_with("Beat 1001: D5")
  expect is_shown_beat_in_sight(tab) and tab.count(css(".beat")) <= 80
  tab.scroll_by(css("#beats"), -40_000.0, 0.0)
  tab.click("Beat 1: C4 over C3")
  expect standing(tab) == "C4 C3"
}

test "a screen reader hears who is on top when the voices meet or cross" {
  tab = open_tab("/#major.GABCDEF.9j8j7j6j5j4j3j2j1j0j")
  expect written(tab)[7..] == [
    "E4 over D4, breaking “Sound sweet”",
    "D4 with D4, breaking “Stay below”",
    "C4 under D4, breaking “Sound sweet” and “Stay below”",
  ]
}

test "an improvised note is drawn where it would have been, with its flat" {
  tab = open_tab("/#minor.ABCDEFG.2j0j")
  height = tab.attribute(css(".beat:nth-of-type(2) .partner ellipse"), "cy")
  tab.press("e")
  expect written(tab)[1] == "C4 over C3, improvised E♭3"
  expect tab.attribute(css(".beat:nth-of-type(2) .improvised ellipse"), "cy") == height
  expect tab.attribute(css(".beat:nth-of-type(2) .partner ellipse"), "cy") == "101"
  expect tab.count(css(".beat:nth-of-type(2) .improvised .flat")) == 1
}

test "the double bar follows the last beat, and is in sight with it" {
  set_time_limit(120s)
  tab = open_score_of(each(3, 150))
  tab.press("e")
  wait(10s)
  for width in [320, 390, 1366] {
    tab.resize(width, 1000)
    (sheet, last) = (tab.bounding_box(css("#beats")), tab.bounding_box(shown_beat))
    bar = tab.bounding_box(css(".double-bar"))
    expect bar.x == last.x + last.width and bar.x + bar.width <= sheet.x + sheet.width
  }
}
