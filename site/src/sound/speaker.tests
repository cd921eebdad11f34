import test_tabs { open_tab }
import ../helpers { play_keys, standing }

test "the browser's own audio takes a run of notes, and a knock" with test_tabs {
  tab = open_tab("/")
  play_keys(tab, "asdfghj")
  expect standing(tab) == "B4 B2"
  expect tab.browser_messages().is_empty()
}
