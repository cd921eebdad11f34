import test_tabs { BrowserTab, css, open_tab, role, wait }
import ../helpers {
  SilentSpeaker, current_puzzle, friends_link, has_my_song, headline, heard, is_finished, line,
  middle_of, open_phone, play_keys, play_my_song, standing, tally, tap_at, work_in, written,
}

with test_tabs, Speaker = SilentSpeaker {}

test "the home row plays the ten notes in order" {
  tab = open_tab("/")
  var played = List<Text>()
  for letter in "asdfghjkl;".chars {
    tab.press("{letter}")
    played.append(tab.texts(css(".has-player")))
  }

  expect played.join(" ") == "C4 D4 E4 F4 G4 A4 B4 C5 D5 E5"
}

test "a key on the screen plays once, by pointer or by Enter" {
  tab = open_tab("/")
  tab.click(role(:button, "E4"))
  expect headline(tab) == "You begin on E4, so I begin on C3."
  tab.press_in(role(:button, "F4"), "enter")
  expect headline(tab) == "You go up, so I go down to A2."
}

test "a held key plays once, and the browser's shortcuts play nothing" {
  tab = open_tab("/")
  tab.key_down("d")
  tab.key_repeat("d")
  tab.key_up("d")
  tab.press("ctrl+f")
  expect headline(tab) == "You begin on E4, so I begin on C3."
}

test "the arrows walk the stairs, and stop at the end of the range" {
  tab = open_tab("/")
  tab.press("up")
  tab.press("down")
  expect headline(tab) == "You begin on C4, so I begin on C3."
  tab.press("up")
  expect standing(tab) == "D4 B2"
}

test "Down begins a song on C4 too, and Up from the top step plays nothing" {
  tab = open_tab("/")
  tab.press("down")
  expect written(tab) == ["C4 over C3"]
  tab.click("Clear")
  play_keys(tab, ";")
  tab.press("up")
  expect heard() == ["262/131", "659/131"] and written(tab) == ["E5 over C3"]
  tab.press("down")
  expect written(tab) == ["E5 over C3", "D5 over D3"]
}

test "the keys still play after the focused button has been disabled" {
  tab = open_tab("/")
  tab.click(role(:button, "E4"))
  tab.click("Clear")
  play_keys(tab, "g")
  expect standing(tab) == "G4 C3"
}

test "each key says how many legal replies it would leave" {
  tab = open_tab("/")
  play_keys(tab, "dfg")

  // From G2 the partner can reach no higher than D3, and when the player climbs it can only stay.
  // It stands on an octave, which bars C3 under C4.
  expect tab.texts(css(".ways-out")) == [
    "1 way out",
    "2 ways out",
    "3 ways out",
    "2 ways out",
    "2 ways out",
    "Trap!",
    "1 way out",
    "Trap!",
    "1 way out",
    "1 way out",
  ]
}

test "while an earlier beat is shown, the keys still count ways out from the end" {
  tab = open_tab("/")
  play_keys(tab, "dfg")
  at_end = tab.texts(css(".ways-out"))
  tab.press("left")
  expect standing(tab) == "F4 A2" and tab.texts(css(".ways-out")) == at_end
}

fn page_top(tab: BrowserTab) -> F64 { tab.bounding_box(css(".page")).y }

// Drags a finger 200 pixels up from a key, which has to scroll the page.
fn swipe_from(tab: BrowserTab, name: Str) {
  tab.finger_down(role(:button, name), 15.0, 20.0)
  before = page_top(tab)
  tab.finger_move(role(:button, name), 15.0, -180.0)
  tab.finger_up()
  expect page_top(tab) < before - 100.0
}

test "a swipe from a key scrolls, and leaves a tune and Finish alone, where a tap plays" {
  set_time_limit(120s)
  tab = open_phone(390, 844)
  play_my_song(tab)
  tab.tap("Ode to Joy")
  swipe_from(tab, "G4")
  expect tally(tab).starts_with("30 notes")
  tab.reload()
  expect has_my_song(tab)

  tab.tap("Finish")
  wait(5s)
  swipe_from(tab, "C5")
  expect is_finished(tab) and line(tab) == "G3 F3 E3 C3"

  so_far = heard().size
  tab.finger_down(role(:button, "C5"), 15.0, 20.0)
  expect heard()[so_far..] == ["523/110!"]
  tab.finger_up()
  expect heard()[so_far..] == ["523/110!"]
  expect not is_finished(tab) and line(tab) == "C3 A2 G2 C3! A2!"
  for _ in 0..2 { tab.tap("Undo") }
  expect has_my_song(tab) and not is_finished(tab) and tab.is_disabled("Undo")
}

test "a swipe from a key leaves Redo and a friend's link alone" {
  set_time_limit(120s)
  tab = open_phone(390, 844)
  play_my_song(tab)
  for _ in 0..2 { tab.tap("Undo") }
  swipe_from(tab, "C5")
  expect written(tab) == ["E4 over C3", "F4 over A2"]
  for _ in 0..2 { tab.tap("Redo") }
  expect has_my_song(tab)

  other = open_phone(390, 844, address: friends_link)
  tab.close()
  swipe_from(other, "G4")
  expect written(other).size == 3
  other.close()
  expect has_my_song(open_tab("/"))
}

test "a swipe from any control changes nothing" {
  set_time_limit(120s)
  tab = open_phone(390, 664)
  play_my_song(tab)
  for key in ["e", "k", "backspace"] { tab.press(key) }
  before = work_in(tab)
  expect before.is_finished and before.can_undo and before.can_redo

  controls = List.filled_by(10, at => css(".keys > :nth-child({at + 1})"))
    + [css(".stair text", text: "G4"), css(".beat:nth-of-type(2)"), role(:switch, "Stay below")]
    + ["Ask about C4", "Finish", "Undo", "Redo", "Clear", "Minor", "Ode to Joy"].map(Text)
  for control in controls {
    for distance in [-40.0, 40.0] {
      tab.finger_down(control, 5.0, 5.0)
      tab.finger_move(control, 5.0, 5.0 + distance)
      tab.finger_up()
      expect work_in(tab) == before
    }
  }
}

test "a pinch from the keys plays nothing, and frees them to scroll sideways" {
  tab = open_phone(390, 844)
  play_my_song(tab)
  tab.finger_down(css(".keys"), 130.0, 20.0)
  tab.finger_down(css(".keys"), 240.0, 20.0, finger: 2)
  tab.finger_move(css(".keys"), 340.0, 20.0, finger: 2)
  tab.finger_up(finger: 2)
  tab.finger_move(css(".keys"), 100.0, 20.0)
  expect tab.count(css(".keys.zoomed")) == 1
  tab.finger_up()
  expect has_my_song(tab)
}

test "in a puzzle, a finger plays only if its note can follow those that landed before it" {
  tab = open_phone(390, 844)
  tab.tap("Corner Contra")
  expect current_puzzle(tab) == "The cellar door"
  so_far = heard().size
  tap_at(tab, middle_of(tab, role(:button, "G4")))
  expect heard().size == so_far and written(tab) == ["E4 over C3"]

  // D4 could follow the E4 that's written, but not the F4 that's waiting.
  tab.finger_down(role(:button, "F4"), 15.0, 20.0)
  tab.finger_down(role(:button, "D4"), 15.0, 20.0, finger: 2)
  tab.finger_up(finger: 2)
  tab.finger_up()
  expect heard()[so_far..] == ["349/110"] and written(tab) == ["E4 over C3", "F4 over A2"]
}

// Two fingers play F4 and then G4. None of these is a scroll.
type Touch = land(Int) | lift(Int) | slide(Int, x: F64, y: F64) | pause(Duration)

test "any other touches sound as they land, and play what the computer's keys would" {
  set_time_limit(120s)
  touches: List<Touch> = each(
    [:land(1), :lift(1), :pause(400ms), :land(2), :lift(2)],
    [:land(1), :pause(600ms), :lift(1), :pause(200ms), :land(2), :pause(2s), :lift(2)],
    [:land(1), :slide(1, x: 18.0, y: 14.0), :lift(1), :land(2), :lift(2)],
    [:land(1), :slide(1, x: 120.0, y: 20.0), :lift(1), :land(2), :lift(2)],
    [:land(1), :pause(200ms), :land(2), :pause(400ms), :lift(1), :lift(2)],
    [:land(1), :pause(200ms), :land(2), :lift(2), :pause(400ms), :lift(1)],
  )
  (phone, laptop) = (open_phone(390, 844), open_tab("/", browser: "laptop"))
  mode = each("Free play", "Corner Contra")
  for tab in [phone, laptop] {
    tab.click(mode)
    tab.press("d")
  }

  for touch in touches {
    so_far = heard().size
    match touch {
      :land(finger) => {
        phone.finger_down(key_under(finger), 15.0, 20.0, finger: finger)
        laptop.press(if finger == 1 { "f" } else { "g" })
      }
      :lift(finger) => phone.finger_up(finger: finger)
      :slide(finger, x, y) => phone.finger_move(key_under(finger), x, y, finger: finger)
      :pause(time) => wait(time)
    }

    chords = heard()[so_far..]
    expect if touch is :land(_) {
      chords.size == 2 and chords[0] == chords[1]
    } else {
      chords.is_empty()
    }
  }

  // The kept song has the rhythm too.
  expect work_in(phone) == work_in(laptop) and written(phone).last() == "G4 over G2"
}

fn key_under(finger: Int) -> Text {
  role(:button, if finger == 1 { "F4" } else { "G4" })
}
