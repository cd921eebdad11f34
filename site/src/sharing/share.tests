import test_tabs { css, open_tab, role, wait }
import ../helpers {
  SilentSpeaker, has_my_song, heard, play_keys, play_my_song, shared_link, written,
}
import ../sound/speaker { Speaker }

with test_tabs, Speaker = SilentSpeaker {}

test "a friend hears the same duet, under the same rules" {
  tab = open_tab("/")
  tab.click("Minor")
  tab.click(role(:switch, "Be contrary"))
  play_keys(tab, "dfg")
  tab.click("Share")
  expect tab.is_visible("A link to this duet has been copied.")

  friend = open_tab(shared_link(tab), browser: "friend")
  expect written(friend) == written(tab) and written(friend).size == 3
  expect not friend.is_checked(role(:switch, "Be contrary"))
  friend.click("Listen")
  wait(5s)
  expect heard()[3..] == heard()[..3]
}

test "a damaged link says so, and leaves the page ready to play" {
  tab = open_tab("/#major.ABCDEFG.2")
  expect tab.is_visible("That link is damaged, so its duet couldn’t be opened.")
  play_keys(tab, "d")
  expect written(tab) == ["E4 over C3"]
}

test "a link that's opened during a puzzle goes to free play, and solves nothing" {
  tab = open_tab("/")
  tab.click("Corner Contra")
  tab.visit("/#major.ABCDEFG.2j3j4j5j")
  expect written(tab).size == 4 and tab.is_visible("Contra’s rules")
  tab.click("Corner Contra")
  expect tab.texts(css(".solved-count")) == ["0 of 8 solved"]
}

test "sharing a duet that came by a link replaces the old song in the link" {
  tab = open_tab("/#major.ABCDEFG.2j")
  tab.click("Dorian")
  expect shared_link(tab) == "/#dorian.ABCDEFG.2j"
}

test "a link with no notes is refused" {
  play_my_song(open_tab("/"))
  tab = open_tab("/#major.ABCDEFG.")
  expect tab.is_visible("That link is damaged, so its duet couldn’t be opened.")
  expect not tab.is_visible("Listen") and has_my_song(tab)
}

test "a link leaves the address at the first change, and the focus stays where it is" {
  tab = open_tab("/?from=chat#major.ABCDEFG.2j")
  tab.press_in("Major", "enter")
  expect tab.address() == "/?from=chat#major.ABCDEFG.2j"
  tab.press_in(role(:button, "F4"), "enter")
  expect tab.address() == "/?from=chat" and tab.is_focused(role(:button, "F4"))
}
