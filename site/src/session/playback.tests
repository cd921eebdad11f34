import test_tabs { open_tab, role, wait }
import ../helpers { SilentSpeaker, heard, play_keys, standing, written }
import ../sound/speaker { Speaker }

with test_tabs, Speaker = SilentSpeaker {}

test "playing back keeps the player's rhythm, but cuts a long pause short" {
  tab = open_tab("/")
  play_keys(tab, "d")
  wait(600ms)
  play_keys(tab, "f")
  wait(1m)
  play_keys(tab, "g")
  tab.click("Play back")
  wait(550ms)
  expect standing(tab) == "E4 C3"
  wait(100ms)
  expect standing(tab) == "F4 A2" and tab.is_visible("Stop")
  wait(1050ms)
  expect heard()[3..] == heard()[..3] and tab.is_visible("Play back")
}

test "whatever else the player does stops the playback" {
  set_time_limit(120s)
  tab = open_tab("/")
  tab.click("Ode to Joy")
  wait(500ms)
  tab.press(each("p", "n", "a", "left", "backspace"))
  so_far = heard().size
  wait(1m)
  expect heard().size == so_far and tab.is_visible("Play back")
}

test "a second tune takes over from the first" {
  tab = open_tab("/")
  tab.click("Ode to Joy")
  tab.click("Joy to the World")
  wait(1m)
  expect heard().size == 1 + 14 and written(tab).size == 14
}

test "a rule that's switched during playback is heard from the next beat" {
  tab = open_tab("/")
  tab.click("Ode to Joy")
  wait(500ms)
  tab.click(role(:switch, "Be contrary"))
  wait(400ms)
  expect heard() == ["330/131", "330/131", "349/147"]
}

test "there's nothing to play back at first" {
  tab = open_tab("/")
  tab.press("p")
  expect tab.is_disabled("Play back") and heard().is_empty()
}
