import test_tabs { BrowserTab, css, open_tab, role, wait }
import ../helpers {
  SilentSpeaker, friends_link, has_my_song, heard, is_finished, line, open_phone, play_my_song,
  tally, written,
}

with test_tabs, Speaker = SilentSpeaker {}

fn page_top(tab: BrowserTab) -> F64 { tab.bounding_box(css(".page")).y }

// Drags a finger 200 pixels up from a key, which has to scroll the page.
fn swipe_from(tab: BrowserTab, name: Str) {
  tab.finger_down(role(:button, name), 15.0, 20.0)
  before = page_top(tab)
  tab.finger_move(role(:button, name), 15.0, -180.0)
  tab.finger_up()
  expect page_top(tab) < before - 100.0
}

test "a swipe from a key scrolls, and leaves a tune and Finish alone, where a tap plays" {
  set_time_limit(120s)
  tab = open_phone(390, 844)
  play_my_song(tab)
  tab.tap("Ode to Joy")
  swipe_from(tab, "G4")
  expect tally(tab).starts_with("30 notes")
  tab.reload()
  expect has_my_song(tab)

  tab.tap("Finish")
  wait(5s)
  swipe_from(tab, "C5")
  expect is_finished(tab) and line(tab) == "G3 F3 E3 C3"

  so_far = heard().size
  tab.finger_down(role(:button, "C5"), 15.0, 20.0)
  expect heard()[so_far..] == ["523/110"]
  tab.finger_up()
  expect heard()[so_far..] == ["523/110"]
  expect not is_finished(tab) and line(tab) == "C3 A2 G2 C3! A2"
  for _ in 0..2 { tab.tap("Undo") }
  expect has_my_song(tab) and not is_finished(tab) and tab.is_disabled("Undo")
}

test "a swipe from a key leaves Redo and a friend's link alone" {
  set_time_limit(120s)
  tab = open_phone(390, 844)
  play_my_song(tab)
  for _ in 0..2 { tab.tap("Undo") }
  swipe_from(tab, "C5")
  expect written(tab) == ["E4 over C3", "F4 over A2"]
  for _ in 0..2 { tab.tap("Redo") }
  expect has_my_song(tab)

  other = open_phone(390, 844, address: friends_link)
  tab.close()
  swipe_from(other, "G4")
  expect written(other).size == 3
  other.close()
  expect has_my_song(open_tab("/"))
}
