import test_tabs { BrowserTab, becomes_true, css, open_tab, role, wait }
import ../helpers {
  SilentSpeaker, friends_link, has_my_song, heard, line, middle_of, open_phone, play_keys,
  play_my_song, solution, tap_at, touch_at, work_in, written,
}
import ../puzzles/puzzle { Puzzle }
import ../sound/speaker { Speaker }

with test_tabs, Speaker = SilentSpeaker {}

fn double_tap(tab: BrowserTab, target: Str) {
  point = middle_of(tab, target)
  tap_at(tab, point)
  wait(200ms)
  tap_at(tab, point)
}

fn open_friends_link(width: Int, height: Int) -> BrowserTab {
  first = open_tab("/")
  play_my_song(first)
  first.close()
  tab = open_phone(width, height, address: friends_link)
  wait(1s)
  tab
}

test "a double tap on Listen only plays the duet" {
  (width, height) = each((390, 664), (360, 640))
  tab = open_friends_link(width, height)
  double_tap(tab, "Listen")
  wait(3s)
  expect heard()[4..] == ["523/131", "494/147", "440/175"] and line(tab) == "C3 D3 F3"
  expect has_my_song(open_tab("/"))
}

test "a tap just after the offer has gone presses nothing" {
  set_time_limit(120s)
  tab = open_friends_link(412, 700)
  listen = middle_of(tab, "Listen")
  expect becomes_true(15s, () => not tab.is_visible("Listen"))
  wait(200ms)
  tap_at(tab, listen)
  expect written(tab).size == 3 and has_my_song(open_tab("/"))
}

test "a double tap on Got it only closes the help, and a second later the keys play" {
  tab = open_phone(390, 664)
  play_my_song(tab)
  tab.tap("Help")
  wait(1s)
  tab.focus("Got it")
  double_tap(tab, "Got it")
  expect has_my_song(tab) and not tab.is_visible("Got it")
  wait(1s)
  tab.tap(role(:button, "C5"))
  expect written(tab).size == 5
}

// Everything that goes away from under a finger, and each way that it can.
table Going    | place: Str | button: Str {
  listen       | ".toast"   | "Listen"
  offer_closed | ".toast"   | "Dismiss"
  offer_ends   | ".toast"   | ""
  error_closed | ".toast"   | "Dismiss"
  copied_ends  | ".toast"   | ""
  got_it       | "dialog"   | "Got it"
  beside_help  | "dialog"   | ""
  try_again    | ".victory" | "Try again"
  all_done     | ".victory" | "All done! Play freely"
  tune         | ".tunes"   | "Joy to the World"
}

fn bring_up(tab: BrowserTab, going: Going) {
  match going {
    :listen | :offer_closed | :offer_ends => tab.visit(friends_link)
    :error_closed => tab.visit("/#damaged")
    :copied_ends => tab.press_in("Share", "enter")
    :got_it | :beside_help => tab.press("?")
    :try_again | :all_done => {
      tab.tap("Corner Contra")
      for puzzle in Puzzle.all {
        if tab.is_visible("Next puzzle") { tab.press_in("Next puzzle", "enter") }
        play_keys(tab, solution(puzzle))
      }
    }
    :tune => {}
  }

  wait(1s)

  // This scrolls to it.
  if going.button != "" { tab.hover(going.button) }
}

test "no tap where something has just gone from changes anything" {
  set_time_limit(120s)
  (width, height) = each((412, 700), (360, 500))
  going = each(Going.all)
  tab = open_phone(width, height)
  play_my_song(tab)
  bring_up(tab, going)
  box = tab.bounding_box(css(going.place))
  match going {
    :offer_ends | :copied_ends => expect becomes_true(15s, () => tab.count(css(".toast")) == 0)
    :beside_help => tap_at(tab, (10.0, 10.0))
    else => tab.tap(going.button)
  }

  before = work_in(tab)
  wait(400ms)
  for down in [0.2, 0.5, 0.8] {
    for across in [0.1, 0.3, 0.5, 0.7, 0.9] {
      tap_at(tab, (box.x + across * box.width, box.y + down * box.height))
    }
  }

  expect work_in(tab) == before
}

test "a press that begins in the half second is ignored, however late it ends" {
  tab = open_friends_link(412, 700)
  listen = middle_of(tab, "Listen")
  expect becomes_true(15s, () => not tab.is_visible("Listen"))
  touch_at(tab, listen)
  wait(1s)
  tab.finger_up()
  expect written(tab).size == 3
  tap_at(tab, listen)
  expect written(tab).is_empty()
}

test "a finger that rests on Listen doesn't press what's under it" {
  tab = open_friends_link(412, 700)
  touch_at(tab, middle_of(tab, "Listen"))
  wait(15s)
  tab.finger_up()
  expect written(tab).size == 3
}

test "a second Enter doesn't press the button that gets the focus back" {
  tab = open_tab(friends_link)
  tab.focus("Clear")
  tab.press(each("?", "f8"))
  if tab.is_visible("Got it") { tab.focus("Got it") }
  for _ in 0..2 { tab.press("enter") }
  expect written(tab).size == 3 and tab.is_focused("Clear")
  wait(1s)
  tab.press("enter")
  expect written(tab).is_empty()
}

test "the keys play on as an offer goes from somewhere else" {
  tab = open_friends_link(390, 844)
  expect becomes_true(15s, () => not tab.is_visible("Listen"))
  tab.tap(role(:button, "C5"))
  expect written(tab).size == 4
}
