import test_tabs { BrowserTab, css, open_tab, role, wait }
import ../helpers {
  SilentSpeaker, current_puzzle, heard, is_finished, line, play_keys, reason, shared_link,
  show_beat, standing, tally, written,
}
import ../sound/speaker { Speaker }

with test_tabs, Speaker = SilentSpeaker {}

// Plays a melody at an even pace, finishes it, and hears it out.
fn finished(letters: Str) -> BrowserTab {
  tab = open_tab("/")
  for letter in letters.chars {
    tab.press("{letter}")
    wait(400ms)
  }

  tab.press("e")
  wait(5s)
  tab
}

test "Finish plays back a line that ends on C, and turning it off gives back the first" {
  tab = open_tab("/")
  play_keys(tab, "dsa")
  expect line(tab) == "C3 D3 E3" and not is_finished(tab)
  before = tab.screen()
  tab.click("Finish")
  expect is_finished(tab) and standing(tab) == "E4 A2"
  expect reason(tab) == "With C3, I wouldn’t end on C."
  wait(5s)
  expect line(tab) == "A2 B2 C3" and heard()[3..] == ["330/110", "294/123", "262/131"]
  expect written(tab)
    == ["E4 over A2, improvised C3", "D4 over B2, improvised D3", "C4 over C3, improvised E3"]
  expect tally(tab) == "3 notes · 2 in opposite motion · 0 corners · 3 changed"
  expect tab.count(css(".improvised")) == 3 and tab.count(css(".double-bar")) == 1
  tab.click("Finish")
  wait(5s)
  expect tab.count(css(".improvised, .double-bar")) == 0
  expect line(tab) == "C3 D3 E3" and not is_finished(tab) and heard().size == 6
  expect tab.screen() == before
}

test "turning Finish off stops the playback in silence" {
  tab = finished("dsa")
  tab.press("p")
  so_far = heard().size
  tab.press("e")
  wait(5s)
  expect heard().size == so_far and tab.is_visible("Play back") and standing(tab) == "C4 E3"
}

test "a finished duet avoids a corner, and Contra says why it passed over each note" {
  tab = finished("dfgh")
  expect line(tab) == "G3 F3 E3 C3" and heard()[4..] == ["330/196", "349/175", "392/165", "440/131"]
  expect tally(tab) == "4 notes · 3 in opposite motion · 0 corners · 3 changed"
  expect written(tab)[3] == "A4 over C3" and tab.count(css(".beat:nth-of-type(4) .improvised")) == 0
  expect reason(tab) == "With D3, I wouldn’t end on C."
  show_beat(tab, 1)
  expect reason(tab) == "With C3, I’d break “Be contrary” more often."
  expect tab.attribute(css(".column.chosen"), "data-note") == "G3"
  tab.click("Ask about E3")
  expect reason(tab) == "With E3, I wouldn’t end on C."
  tab.click("Ask about A3")
  expect reason(tab) == "It’s perfectly legal. I just like G3 better."
}

test "a note turns Finish off in the same step, just as the keys foretold" {
  tab = finished("dfgh")
  ways_out = tab.texts(css(".ways-out"))
  expect ways_out[6] == "1 way out" and ways_out[8] == "1 way out"
  expect ways_out.count(text => text == "Trap!") == 8
  play_keys(tab, "j")
  expect not is_finished(tab) and line(tab) == "C3 A2 G2 C3! B2"
  expect written(tab)[3] == "A4 over C3, breaking “Be contrary”"
  so_far = heard().size
  tab.press("backspace")
  expect is_finished(tab) and line(tab) == "G3 F3 E3 C3"
  tab.press("backspace")
  expect not is_finished(tab) and line(tab) == "C3 A2 G2 C3!"
  tab.press("shift+backspace")
  wait(5s)
  expect is_finished(tab) and heard().size == so_far
}

test "Clear or a tune turns Finish off in the same step" {
  tab = finished("dsa")
  tab.click(each("Clear", "Ode to Joy"))
  expect not is_finished(tab)
  tab.press("backspace")
  expect is_finished(tab) and line(tab) == "A2 B2 C3"
}

test "a change of rules or scale leaves the song finished, and plans it afresh" {
  tab = finished("dfgh")
  tab.press_in(role(:switch, "Be contrary"), "space")
  expect is_finished(tab) and line(tab) == "C3 D3 B2 C3" and tally(tab).ends_with(" · 1 changed")
  show_beat(tab, 3)
  expect reason(tab) == "With C3, I wouldn’t step to my last C."
  tab.press_in(role(:switch, "Be contrary"), "space")
  tab.click("Minor")
  expect is_finished(tab) and line(tab) == "G3 F3 E♭3 C3"
}

test "a finished line is planned afresh during playback" {
  tab = finished("dfgh")
  tab.press("p")
  wait(500ms)
  tab.press_in(role(:switch, "Be contrary"), "space")
  wait(5s)
  expect heard()[8..] == ["330/196", "349/175", "392/123", "440/131"]
}

test "Ode to Joy stays finished in a link and at a reload, until it's chosen again" {
  set_time_limit(120s)
  tab = open_tab("/")
  tab.click("Ode to Joy")
  tab.press("e")
  sung = line(tab)
  expect not sung.contains("!") and sung.ends_with("C3 D3 E3 C3")
  expect tally(tab).ends_with(" · 0 corners · 5 changed")
  expect written(tab)[16] == "E4 over C3, improvised G2"
  friend = open_tab(shared_link(tab), browser: "friend")
  expect is_finished(friend) and line(friend) == sung
  tab.reload()
  expect is_finished(tab) and line(tab) == sung
  tab.click("Ode to Joy")
  expect not is_finished(tab) and written(tab)[17].contains("breaking")
}

test "Joy to the World keeps one corner, which Contra confesses and explains" {
  tab = open_tab("/")
  tab.click("Joy to the World")
  tab.press("e")
  expect written(tab)[6] == "D4 over G3, breaking “Be contrary”, improvised B3"
  expect tally(tab).ends_with(" · 1 corner · 1 changed")
  expect written(tab)[7] == "C4 over A3"
  show_beat(tab, 7)
  expect tab.texts(css(".bubble p"))[..2] == [
    "Cornered! I break “Be contrary”.",
    "No note is legal. G3 does the least harm, though it has to follow you down. With B3, I’d break “Be contrary” more often.",
  ]
}

test "When the Saints loses both its corners, and steps to a last C" {
  set_time_limit(120s)
  tab = open_tab("/")
  tab.click("When the Saints")
  expect tally(tab) == "33 notes · 24 in opposite motion · 2 corners"
  tab.click("Finish")
  expect tally(tab) == "33 notes · 27 in opposite motion · 0 corners · 15 changed"
  expect line(tab).starts_with("A3 G3 F3 E3 ") and line(tab).ends_with(" E3 B2 C3")
}

test "if hindsight changes nothing, every speech is as it was" {
  tab = finished("gfdsa")
  expect line(tab) == "C3 D3 E3 F3 A3" and tally(tab).ends_with(" · 0 changed")
  expect tab.count(css(".improvised")) == 0 and tab.count(css(".double-bar")) == 1
  said = speeches(tab)
  tab.press("e")
  expect speeches(tab) == said
}

fn speeches(tab: BrowserTab) -> List<Text> {
  var said = List<Text>()
  for number in 1..=tab.count(css(".beat")) {
    show_beat(tab, number)
    said.append(tab.texts(css(".bubble p")))
  }

  said
}

test "there's nothing to finish at first, and a link that says otherwise is refused" {
  tab = open_tab("/#major.ABCDEFG..finished")
  expect tab.is_visible("That link is damaged, so its duet couldn’t be opened.")
  tab.press("e")
  expect tab.is_disabled("Finish") and not is_finished(tab) and tab.is_disabled("Undo")
}

test "a puzzle can't be finished, and a finished song waits for it" {
  tab = finished("dsa")
  tab.click("Corner Contra")
  expect current_puzzle(tab) == "The cellar door"
  play_keys(tab, "efegeh")
  expect tab.is_disabled("Finish") and not is_finished(tab)
  expect tab.texts(css(".victory strong")) == ["Solved in 3 notes."]
  tab.click("Free play")
  expect is_finished(tab) and line(tab) == "A2 B2 C3"
}

test "a held E is one press, and Help lists it" {
  tab = open_tab("/")
  play_keys(tab, "dsa")
  tab.key_down("e")
  tab.key_repeat("e")
  tab.key_up("e")
  expect is_finished(tab)
  tab.press("?")
  expect tab.has_text(role(:dialog, "How to play"), "Turn Finish on or off")
}
