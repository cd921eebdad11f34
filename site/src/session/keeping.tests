// Which song a reload or a new tab gets, by example. losing.tests checks it after every change.
import test_tabs { css, open_blank_tab, open_tab, role }
import ../helpers {
  SilentSpeaker, chosen_scale, friends_link, has_my_song, play_keys, play_my_song, tally, written,
}
import ../sound/speaker { Speaker }

with test_tabs, Speaker = SilentSpeaker {}

test "the melody, the scale and the rules outlast a reload, and the tab itself" {
  tab = open_tab("/")
  tab.click("Minor")
  tab.click(role(:switch, "Be contrary"))
  play_keys(tab, "dfg")
  tab.reload()
  expect written(tab) == ["E♭4 over C3", "F4 over B♭2", "G4 over B♭2"]
  tab.close()
  expect written(open_tab("/")) == ["E♭4 over C3", "F4 over B♭2", "G4 over B♭2"]
}

test "a reload keeps what the player has added to a friend's duet" {
  tab = open_tab("/#major.ABCDEFG.2j3j")
  expect tab.is_visible("Someone has sent you a duet.")
  play_keys(tab, "g")
  tab.reload()
  expect written(tab) == ["E4 over C3", "F4 over A2", "G4 over G2"]
  expect not tab.is_visible("Someone has sent you a duet.")
}

const warning = "This browser won’t keep your duet. Share copies a link to it."

test "two tabs each keep their own song, and a new one gets the latest" {
  first = open_tab("/")
  play_keys(first, "d")
  (second, idle) = (open_tab("/"), open_tab("/"))
  play_keys(first, "f")
  play_keys(second, "s")
  for tab in [second, first, idle] { tab.reload() }
  expect written(first) == ["E4 over C3", "F4 over A2"]
  expect written(second) == ["E4 over C3", "D4 over D3"]
  expect written(idle) == ["E4 over C3"]
  expect written(open_tab("/")) == written(second)
}

test "a link in a new tab, a tune and a puzzle all leave the kept song alone" {
  tab = open_tab("/")
  play_keys(tab, "k")
  tab.close()
  other = open_tab("/#major.ABCDEFG.0j1j")
  other.press_in("Ode to Joy", "enter")
  other.click("Corner Contra")
  play_keys(other, "fg")
  other.press("backspace")
  other.close()
  expect written(open_tab("/")) == ["C5 over C3"]
}

test "a browser with no room says so once, and the duet goes on" {
  tab = open_tab("/")
  play_keys(tab, "d")
  expect not tab.is_visible(warning)
  tab.set_storage_full(true)
  play_keys(tab, "fg")
  expect tab.texts(css(".toast span")) == [warning] and written(tab).size == 3
}

test "a kept song that's damaged leaves the page ready to play" {
  tab = open_blank_tab()
  tab.store(:local, "song", "major.ABC.2")
  tab.visit("/")
  play_keys(tab, "d")
  expect written(tab) == ["E4 over C3"]
}

test "an Undo or a Redo that lands on a tune or a link doesn't keep it" {
  set_time_limit(120s)
  tab = open_tab("/")
  play_my_song(tab)
  for button in ["Ode to Joy", "Twinkle, Twinkle", "Undo"] { tab.click(button) }
  tab.reload()
  expect has_my_song(tab)

  other = open_tab(friends_link)
  for button in ["Undo", "Redo"] { other.press_in(button, "enter") }
  expect written(other).size == 3
  other.close()
  expect has_my_song(open_tab("/"))
}

test "a tune is kept only while it has a change that hasn't been undone" {
  set_time_limit(120s)
  tab = open_tab("/")
  play_my_song(tab)
  tab.click("Ode to Joy")
  for shortcut in ["g", "backspace"] { tab.press(shortcut) }
  tab.reload()
  expect has_my_song(tab)

  tab.click("Ode to Joy")
  for shortcut in ["g", "backspace", "shift+backspace"] { tab.press(shortcut) }
  tab.reload()
  expect tally(tab).starts_with("31 notes") and written(tab).last() == "G4 over G3"
}

test "a change to a tune that's taken back by hand gives the kept song back" {
  set_time_limit(120s)
  tab = open_tab("/")
  play_my_song(tab)
  for button in ["Ode to Joy", "Minor"] { tab.click(button) }
  expect tally(open_tab("/")).starts_with("30 notes")
  tab.click("Major")
  expect tally(tab).starts_with("30 notes") and has_my_song(open_tab("/"))
}

test "a changed tune stays the kept song while another tune is shown" {
  set_time_limit(120s)
  tab = open_tab("/")
  play_my_song(tab)
  tab.click("Ode to Joy")
  play_keys(tab, "g")
  tab.click("Twinkle, Twinkle")
  tab.reload()
  expect tally(tab).starts_with("31 notes") and written(tab).last() == "G4 over G3"
}

test "going back from a tune doesn't replace the song that another tab changed since" {
  listening = open_tab("/")
  play_my_song(open_tab("/"))
  for button in ["Joy to the World", "Undo"] { listening.press_in(button, "enter") }
  expect has_my_song(open_tab("/"))
}

test "an empty song is kept, though a link to it is refused" {
  play_my_song(open_tab("/"))
  tab = open_tab("/#major.ABCDEFG.")
  for button in ["Clear", "Minor"] { tab.press_in(button, "enter") }
  tab.reload()
  expect written(tab).is_empty() and chosen_scale(tab) == "Minor"
}
