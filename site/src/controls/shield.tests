import test_tabs { BrowserTab, becomes_true, css, open_tab, role, wait }
import ../helpers {
  SilentSpeaker, friends_link, has_my_song, heard, line, middle_of, open_phone, play_my_song,
  tap_at, written,
}
import ../sound/speaker { Speaker }

with test_tabs, Speaker = SilentSpeaker {}

fn double_tap(tab: BrowserTab, target: Str) {
  point = middle_of(tab, target)
  tap_at(tab, point)
  wait(200ms)
  tap_at(tab, point)
}

fn open_friends_link(width: Int, height: Int) -> BrowserTab {
  first = open_tab("/")
  play_my_song(first)
  first.close()
  tab = open_phone(width, height, address: friends_link)
  wait(1s)
  tab
}

test "a double tap on Listen only plays the duet" {
  (width, height) = each((390, 664), (360, 640))
  tab = open_friends_link(width, height)
  double_tap(tab, "Listen")
  wait(3s)
  expect heard()[4..] == ["523/131", "494/147", "440/175"] and line(tab) == "C3 D3 F3"
  expect has_my_song(open_tab("/"))
}

test "a tap just after the offer has gone presses nothing" {
  set_time_limit(120s)
  tab = open_friends_link(412, 700)
  listen = middle_of(tab, "Listen")
  expect becomes_true(15s, () => not tab.is_visible("Listen"))
  wait(200ms)
  tap_at(tab, listen)
  expect written(tab).size == 3 and has_my_song(open_tab("/"))
}

test "a double tap on Got it only closes the help, and a second later the keys play" {
  tab = open_phone(390, 664)
  play_my_song(tab)
  tab.tap("Help")
  wait(1s)
  tab.focus("Got it")
  double_tap(tab, "Got it")
  expect has_my_song(tab) and not tab.is_visible("Got it")
  wait(1s)
  tab.tap(role(:button, "C5"))
  expect written(tab).size == 5
}
