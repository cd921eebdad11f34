import test_tabs { BrowserTab, css, open_tab, role, wait }
import ../helpers {
  SilentSpeaker, current_puzzle, headline, heard, is_finished, line, play_keys, reason, shared_link,
  show_beat, standing, tally, written,
}
import ../sound/speaker { Speaker }

with test_tabs, Speaker = SilentSpeaker {}

fn played(letters: Str) -> BrowserTab {
  tab = open_tab("/")
  play_keys(tab, letters)
  tab
}

fn begin_on(tab: BrowserTab, note: Str) {
  show_beat(tab, 1)
  tab.click("Ask about {note}")
  tab.click("Begin here")
}

fn offered(tab: BrowserTab) -> List<Text> { tab.texts(css(".bubble button")) }

test "Begin here has Contra sing the note, say why, and answer the rest afresh" {
  tab = played("dfgh")
  expect line(tab) == "C3 A2 G2 C3!"
  begin_on(tab, "G3")
  expect heard()[4..] == ["330/131", "330/196", "330/196"] and standing(tab) == "E4 G3"
  expect headline(tab) == "You begin on E4, so I begin on G3."
    and reason(tab) == "You asked for G3."
  expect line(tab) == "G3 F3 E3 D3" and tab.texts(css(".ways-out"))[5] == "4 ways out"
  tab.click("Ask about C3")
  expect reason(tab) == "It’s perfectly legal, but you asked for G3."
}

test "Let Contra choose gives back the old line and link, as a step for Undo" {
  tab = played("dfgh")
  before = shared_link(tab)
  begin_on(tab, "G3")
  expect shared_link(tab) == "{before}.opening-h"
  tab.click("Let Contra choose")
  expect line(tab) == "C3 A2 G2 C3!" and shared_link(tab) == before
  expect heard()[7..] == ["330/131"] and standing(tab) == "E4 C3"
  tab.press("backspace")
  expect line(tab) == "G3 F3 E3 D3"
  play_keys(tab, "g")
  expect line(tab) == "G3 F3 E3 D3 E3"
}

test "Finish begins with the opening, and neither button turns it off" {
  tab = played("dfgh")
  begin_on(tab, "A3")
  tab.click("Finish")
  wait(5s)
  expect line(tab) == "A3 F3 E3 C3" and tally(tab).ends_with(" · 1 changed")
  expect tab.count(css(".improvised")) == 1 and written(tab)[3] == "A4 over C3, improvised D3"
  expect reason(tab) == "With D3, I wouldn’t end on C."
  show_beat(tab, 1)
  expect reason(tab) == "You asked for A3."
  tab.click("Let Contra choose")
  expect is_finished(tab) and line(tab) == "G3 F3 E3 C3" and tally(tab).ends_with(" · 3 changed")
  begin_on(tab, "C3")
  expect is_finished(tab) and line(tab) == "C3 A2 G2 C3!" and tally(tab).ends_with(" · 0 changed")
}

test "the opening stays on its step through a change of scale or rules" {
  tab = played("dfgh")
  begin_on(tab, "E3")
  expect line(tab) == "E3 D3 C3 A2"
  tab.click("Minor")
  expect line(tab) == "E♭3 D3 C3 A♭2" and reason(tab) == "You asked for E♭3."
  tab.press_in(role(:switch, "Be contrary"), "space")
  expect line(tab) == "E♭3 D3 C3 C3"
  tab.press("e")
  expect line(tab) == "E♭3 D3 B♭2 C3"
  show_beat(tab, 3)
  expect reason(tab) == "With C3, I wouldn’t step to my last C."
}

test "a link and a reload keep the opening, and a tune drops it in one step" {
  set_time_limit(120s)
  tab = open_tab("/")
  tab.click("Ode to Joy")
  begin_on(tab, "G3")
  tab.press("e")
  sung = written(tab)
  expect line(tab).starts_with("G3 A3 F3 E3 C3")
    and tally(tab).ends_with(" · 0 corners · 9 changed")
  friend = open_tab(shared_link(tab), browser: "friend")
  tab.reload()
  for opened in [friend, tab] {
    show_beat(opened, 1)
    expect written(opened) == sung and is_finished(opened) and reason(opened) == "You asked for G3."
  }

  tab.click("Ode to Joy")
  expect line(tab).starts_with("C3 C3 A2 G2 B2")
  tab.press("backspace")
  expect written(tab) == sung
}

test "the opening waits during a puzzle, and Clear drops it in one step" {
  tab = played("dsa")
  begin_on(tab, "G2")
  expect line(tab) == "G2 B2 C3"
  show_beat(tab, 2)
  tab.click("Ask about D3")
  expect offered(tab).is_empty()
  tab.click("Corner Contra")
  expect current_puzzle(tab) == "The cellar door"
  tab.click("Ask about G3")
  expect headline(tab) == "Why not G3?" and offered(tab).is_empty() and line(tab) == "C3"
  tab.click("Free play")
  expect line(tab) == "G2 B2 C3"
  tab.click("Clear")
  tab.click("Undo")
  expect line(tab) == "G2 B2 C3"
  tab.click("Clear")
  play_keys(tab, "d")
  expect line(tab) == "C3"
}

test "Begin here is offered for any note but the one that Contra sings" {
  tab = played("d")
  expect offered(tab).is_empty()
  tab.click("Ask about C3")
  expect offered(tab).is_empty()
  tab.click("Ask about G3")
  expect offered(tab) == ["Begin here"]
  tab.click("Begin here")
  tab.click("Ask about G3")
  expect offered(tab) == ["Let Contra choose"]
  tab.click("Ask about C3")
  expect offered(tab) == ["Begin here", "Let Contra choose"]
  tab.click("Begin here")
  expect reason(tab) == "You asked for C3."
}

test "either button stops the playback" {
  tab = played("dfgh")
  begin_on(tab, "G3")
  tab.press("p")
  tab.click("Ask about C3")
  so_far = heard().size
  expect tab.is_visible("Stop")
  tab.click(each("Begin here", "Let Contra choose"))
  wait(5s)
  expect heard()[so_far..] == ["330/131"] and standing(tab) == "E4 C3"
}

test "a barred note can't be made the opening, and one that becomes barred waits" {
  tab = played("d")
  tab.click("Ask about F3")
  expect tab.is_disabled("Begin here")
  tab.press_in(role(:switch, "Sound sweet"), "space")
  tab.click("Begin here")
  expect line(tab) == "F3"
  tab.press_in(role(:switch, "Sound sweet"), "space")
  tab.reload()
  expect line(tab) == "C3" and offered(tab) == ["Let Contra choose"]
  expect reason(tab).starts_with("You asked for F3, but it would clash with your E4")
  tab.press_in(role(:switch, "Sound sweet"), "space")
  expect line(tab) == "F3" and reason(tab) == "You asked for F3."
}

test "the keyboard keeps its place when a button goes away" {
  tab = played("d")
  tab.press_in("Ask about G3", "enter")
  tab.press_in("Begin here", "enter")
  expect tab.is_focused(css(".bubble"))
  tab.press("tab")
  expect tab.is_focused("Let Contra choose")
  tab.press("enter")
  play_keys(tab, "f")
  expect line(tab) == "C3 A2"
}

test "Let Contra choose doesn't appear under the finger that pressed Begin here" {
  tab = played("d")
  tab.resize(320, 740)
  tab.click("Ask about G3")
  pressed = tab.bounding_box("Begin here")
  tab.click("Begin here")
  expect not tab.bounding_box("Let Contra choose").overlaps(pressed)
}
