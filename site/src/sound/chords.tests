import test_tabs { becomes_true, open_tab }
import ../helpers { SilentSpeaker, heard, play_keys, play_my_song, standing, written }
import ./speaker { Speaker }

with test_tabs, Speaker = SilentSpeaker {}

test "both voices sound at their pitches, with a knock for a corner" {
  tab = open_tab("/")
  play_keys(tab, "dfgh")
  expect heard() == ["330/131", "349/110", "392/98", "440/131!"]
}

test "a muted duet goes on in silence" {
  tab = open_tab("/")
  tab.click("Mute")
  play_keys(tab, "d")
  tab.press("m")
  play_keys(tab, "f")
  expect heard() == ["349/110"]
}

test "Mute silences a question, a playback and a puzzle, and ends at a reload" {
  tab = open_tab("/")
  play_my_song(tab)
  for button in ["Mute", "Ask about G3", "Finish"] { tab.click(button) }
  expect becomes_true(5s, () => tab.is_visible("Play back"))
  tab.click("Corner Contra")
  play_keys(tab, "f")
  expect written(tab) == ["E4 over C3", "F4 over A2"] and heard().size == 4
  expect tab.is_visible("Unmute")
  tab.reload()
  expect tab.is_visible("Mute")
  tab.press("left")
  expect standing(tab) == "G4 E3" and heard()[4..] == ["392/165"]
}
