import test_tabs { open_tab }
import ../helpers { SilentSpeaker, heard, play_keys }
import ./speaker { Speaker }

with test_tabs, Speaker = SilentSpeaker {}

test "both voices sound at their pitches, with a knock for a corner" {
  tab = open_tab("/")
  play_keys(tab, "dfgh")
  expect heard() == ["330/131", "349/110", "392/98", "440/131!"]
}

test "a muted duet goes on in silence" {
  tab = open_tab("/")
  tab.click("Mute")
  play_keys(tab, "d")
  tab.press("m")
  play_keys(tab, "f")
  expect heard() == ["349/110"]
}
