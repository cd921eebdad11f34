import test_tabs { open_tab, role, wait }
import ../helpers { SilentSpeaker, heard, play_keys }
import ../sound/speaker { Speaker }

with test_tabs, Speaker = SilentSpeaker {}

test "the help lists the shortcuts, and no notes are played while it's open" {
  tab = open_tab("/")
  tab.press("?")
  expect tab.has_text(role(:dialog, "How to play"), "Play the duet back, or stop")
  play_keys(tab, "d")
  tab.click("Got it")
  play_keys(tab, "g")
  expect heard() == ["392/131"]
}

test "the help lists Redo's shortcut" {
  tab = open_tab("/")
  tab.press("?")
  expect tab.has_text(role(:dialog, "How to play"), "Redo")
}

test "the help fits a laptop" {
  tab = open_tab("/")
  tab.resize(1150, 768)
  tab.press("?")
  wait(1s)
  expect tab.bounding_box(role(:dialog, "How to play")).height < 700.0
}
