import test_tabs { css, open_tab, role, wait }
import ./helpers { SilentSpeaker, heard, play_keys, standing, written }

with test_tabs, Speaker = SilentSpeaker {}

test "playing back keeps the player's rhythm, but cuts a long pause short" {
  tab = open_tab("/")
  play_keys(tab, "d")
  wait(600ms)
  play_keys(tab, "f")
  wait(1m)
  play_keys(tab, "g")
  tab.click("Play back")
  wait(550ms)
  expect standing(tab) == "E4 C3"
  wait(100ms)
  expect standing(tab) == "F4 A2" and tab.is_visible("Stop")
  wait(1050ms)
  expect heard()[3..] == heard()[..3] and tab.is_visible("Play back")
}

test "a tune replaces the melody, which Undo brings back" {
  tab = open_tab("/")
  play_keys(tab, "k")
  tab.click("Ode to Joy")
  wait(1s)
  expect written(tab)[..4] == ["E4 over C3", "E4 over C3", "F4 over A2", "G4 over G2"]
  tab.click("Undo")
  wait(1m)
  expect written(tab) == ["C5 over C3"] and heard().size == 4
}

test "whatever else the player does stops the playback" {
  set_time_limit(120s)
  tab = open_tab("/")
  tab.click("Ode to Joy")
  wait(500ms)
  tab.press(each("p", "n", "a", "left", "backspace"))
  so_far = heard().size
  wait(1m)
  expect heard().size == so_far and tab.is_visible("Play back")
}

test "a second tune takes over from the first" {
  tab = open_tab("/")
  tab.click("Ode to Joy")
  tab.click("Joy to the World")
  wait(1m)
  expect heard().size == 1 + 14 and written(tab).size == 14
}

test "a rule that's switched during playback is heard from the next beat" {
  tab = open_tab("/")
  tab.click("Ode to Joy")
  wait(500ms)
  tab.click(role(:switch, "Be contrary"))
  wait(400ms)
  expect heard() == ["330/131", "330/131", "349/147"]
}

test "there's nothing to play back at first" {
  tab = open_tab("/")
  tab.press("p")
  expect tab.is_disabled("Play back") and heard().is_empty()
}

test "Undo brings back the scale and the rules that a link replaced" {
  tab = open_tab("/")
  tab.click("Minor")
  tab.click(role(:switch, "Be contrary"))
  play_keys(tab, "dfg")
  tab.visit("/#major.GFEDCBA.0j1j")
  tab.click("Undo")
  expect written(tab) == ["E♭4 over C3", "F4 over B♭2", "G4 over B♭2"]
  expect tab.texts(css(".wall .label")).last() == "Step back after a leap"
}

test "Undo after Reset brings back the ranking, and leaves the melody alone" {
  tab = open_tab("/#major.GFEDCBA.2j3j")
  tab.click("Reset")
  tab.click("Undo")
  expect tab.texts(css(".wall .label")).first() == "Be contrary"
  expect written(tab) == ["E4 over C3", "F4 over A2"]
}

test "the melody, the scale and the rules outlast a reload, and the tab itself" {
  tab = open_tab("/")
  tab.click("Minor")
  tab.click(role(:switch, "Be contrary"))
  play_keys(tab, "dfg")
  tab.reload()
  expect written(tab) == ["E♭4 over C3", "F4 over B♭2", "G4 over B♭2"]
  tab.close()
  expect written(open_tab("/")) == ["E♭4 over C3", "F4 over B♭2", "G4 over B♭2"]
}
