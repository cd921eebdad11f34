// Undo and Redo on the page, by example. losing.tests tries them after every kind of change, and
// draft.tests tries long histories with no page.
import test_tabs { css, open_tab, role, wait }
import ../helpers {
  SilentSpeaker, chosen_scale, current_puzzle, friends_link, has_my_song, headline, heard,
  play_keys, play_my_song, shared_link, shown_beat_name, standing, written,
}
import ../sound/speaker { Speaker }

with test_tabs, Speaker = SilentSpeaker {}

test "Undo takes back a note or a Clear, even while an earlier beat is shown" {
  tab = open_tab("/")
  play_keys(tab, "dfg")
  tab.click("Beat 3: G4 over G2")
  tab.press("backspace")
  expect standing(tab) == "F4 A2"
  tab.click("Clear")
  tab.press("n")
  expect written(tab).is_empty() and headline(tab) == "I’m Contra, and I disagree."
  tab.click("Undo")
  expect written(tab) == ["E4 over C3", "F4 over A2"]
}

test "a tune replaces the melody, which Undo brings back" {
  tab = open_tab("/")
  play_keys(tab, "k")
  tab.click("Ode to Joy")
  wait(1s)
  expect written(tab)[..4] == ["E4 over C3", "E4 over C3", "F4 over A2", "G4 over G2"]
  tab.click("Undo")
  wait(1m)
  expect written(tab) == ["C5 over C3"] and heard().size == 4
}

test "Undo brings back the scale and the rules that a link replaced" {
  tab = open_tab("/")
  tab.click("Minor")
  tab.click(role(:switch, "Be contrary"))
  play_keys(tab, "dfg")
  tab.visit("/#major.GFEDCBA.0j1j")
  tab.click("Undo")
  expect written(tab) == ["E♭4 over C3", "F4 over B♭2", "G4 over B♭2"]
  expect tab.texts(css(".wall .label")).last() == "Step back after a leap"
}

test "Undo after Reset brings back the ranking, and leaves the melody alone" {
  tab = open_tab("/#major.GFEDCBA.2j3j")
  tab.click("Reset")
  tab.click("Undo")
  expect tab.texts(css(".wall .label")).first() == "Be contrary"
  expect written(tab) == ["E4 over C3", "F4 over A2"]
}

test "Undo can't bring a melody from elsewhere into a puzzle" {
  tab = open_tab("/")
  play_keys(tab, "asdfghj")
  tab.click("Corner Contra")
  tab.press("backspace")
  expect written(tab) == ["E4 over C3"] and tab.is_disabled("Undo")
}

test "Redo brings back a melody that a held Backspace erased, with its rhythm" {
  tab = open_tab("/")
  for (letter, pause) in [("d", 200ms), ("f", 720ms), ("g", 360ms), ("h", 0ms)] {
    tab.press(letter)
    wait(pause)
  }

  before = shared_link(tab)
  tab.key_down("backspace")
  for _ in 0..9 { tab.key_repeat("backspace") }
  tab.key_up("backspace")
  expect written(tab).is_empty()

  for _ in 0..4 { tab.press("shift+backspace") }
  melody: List<Text> = [
    "E4 over C3",
    "F4 over A2",
    "G4 over G2",
    "A4 over C3, breaking “Be contrary”",
  ]
  expect written(tab) == melody
  expect shared_link(tab) == before and tab.is_disabled("Redo")
  tab.reload()
  expect written(tab) == melody
}

test "Redo brings back a note and then a scale, after playing back" {
  tab = open_tab("/")
  play_keys(tab, "dfgh")
  tab.click("Minor")
  for _ in 0..2 { tab.click("Undo") }
  expect written(tab).size == 3 and chosen_scale(tab) == "Major"
  tab.click("Play back")
  wait(5s)
  for _ in 0..2 { tab.click("Redo") }
  expect chosen_scale(tab) == "Minor"
  expect written(tab)
    == ["E♭4 over C3", "F4 over B♭2", "G4 over G2", "A♭4 over C3, breaking “Be contrary”"]
}

test "a new note ends what could be redone, and then the shortcut changes nothing" {
  tab = open_tab("/")
  play_keys(tab, "dfg")
  tab.click("Undo")
  play_keys(tab, "k")
  expect written(tab)[2..] == ["C5 over A2"] and tab.is_disabled("Redo")
  tab.press("left")
  before = tab.screen()
  tab.press("shift+backspace")
  expect tab.screen() == before
}

test "free play and a puzzle each have their own Redo" {
  tab = open_tab("/")
  play_keys(tab, "gg")
  tab.click("Undo")
  tab.click("Corner Contra")
  expect current_puzzle(tab) == "The cellar door"
  expect tab.is_disabled("Redo")
  play_keys(tab, "fgh")
  tab.click("Undo")
  expect tab.count(css(".victory")) == 0
  tab.click("Redo")
  expect tab.texts(css(".victory strong")) == ["Solved in 3 notes."]
  tab.click("Free play")
  tab.click("Redo")
  expect written(tab) == ["G4 over C3", "G4 over B2"]
}

test "a link that's opened during a puzzle leaves both songs their own Undo" {
  tab = open_tab("/")
  play_my_song(tab)
  for button in ["Corner Contra", "Trespass"] { tab.click(button) }
  play_keys(tab, "jh")
  tab.visit(friends_link)
  tab.press_in("Undo", "enter")
  expect tab.is_visible("Contra’s rules") and has_my_song(tab)
  tab.click("Corner Contra")
  expect current_puzzle(tab) == "Trespass"
  expect written(tab) == ["C5 over C3", "B4 over D3", "A4 over F3"]
  tab.press_in("Undo", "enter")
  expect written(tab) == ["C5 over C3", "B4 over D3"]
}

test "Redo stops the playback, and shows the last beat in silence" {
  tab = open_tab("/")
  tab.click("Ode to Joy")
  tab.click("Minor")
  tab.click("Undo")
  tab.click("Play back")
  wait(500ms)
  so_far = heard().size
  tab.press("shift+backspace")
  wait(1m)
  expect heard().size == so_far and tab.is_visible("Play back")
  expect shown_beat_name(tab).starts_with("Beat 30:")
}
