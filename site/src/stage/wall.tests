import test_tabs { BrowserTab, css, open_tab, wait }
import ../helpers {
  SilentSpeaker, click_at, headline, heard, is_finished, line, middle_of, play_keys, play_my_song,
  standing,
}
import ../music/scale { Scale }
import ../sound/speaker { Speaker }

with test_tabs, Speaker = SilentSpeaker {}

// The names of the columns that match a selector, from the bottom step up.
fn columns(tab: BrowserTab, selector: Str) -> Text {
  names = partner_steps.map(step => Scale.major.note_name(step))
  names.filter(name => tab.count(css("[data-note={name}]{selector}")) > 0).join(" ")
}

test "the wall crosses out what each rule bars, and outlines what's left" {
  tab = open_tab("/")
  play_keys(tab, "ds")
  expect columns(tab, " [data-rule=sweet]") == "A2 C3 E3 A3 C4"
  expect columns(tab, " [data-rule=below]") == "D4"
  expect columns(tab, " [data-rule=singable]") == "A3 B3 C4 D4"
  expect columns(tab, " [data-rule=contrary]") == "G2 A2 B2"
  expect columns(tab, ".legal") == "D3 F3 G3"
  expect tab.texts(css(".count text")) == ["3", "legal notes"]
  expect columns(tab, ".chosen") == "D3"
}

test "a cross is drawn under its step and level with its rule" {
  tab = open_tab("/")
  play_keys(tab, "ds")
  cross = tab.bounding_box(css("[data-note=A2] [data-rule=contrary]"))
  label = tab.bounding_box(css(".label", text: "Be contrary"))
  name = tab.bounding_box(css(".stair text", text: "A2"))
  expect label.y < cross.y + cross.height / 2.0 < label.y + label.height
  expect name.x < cross.x + cross.width / 2.0 < name.x + name.width
}

test "a corner leaves no step outlined, and lights the rule that gave way" {
  tab = open_tab("/")
  play_keys(tab, "dfgh")
  expect columns(tab, ".legal") == ""
  expect tab.texts(css(".count text")) == ["0", "legal notes"]
  expect tab.texts(css(".label.broken")) == ["Be contrary"]
}

test "asking about a step sounds it and explains it, without changing the duet" {
  tab = open_tab("/")
  play_keys(tab, "df")
  tab.click("Ask about B2")
  expect tab.texts(css(".bubble p")) == [
    "Why not B2?",
    "It would clash with your F4 (a diminished fifth).",
    "B2 and F4 make a diminished fifth plus an octave: 11 steps, 18 semitones.",
  ]
  expect heard().last() == "349/123"
  expect standing(tab) == "F4 A2"
}

test "the question goes away when it's asked again, or at the next note" {
  tab = open_tab("/")
  play_keys(tab, "df")
  tab.press_in("Ask about B2", "enter")
  expect headline(tab) == "Why not B2?"
  tab.press_in("Ask about B2", "space")
  expect headline(tab) == "You go up, so I go down to A2."
  tab.click("Ask about C3")
  play_keys(tab, "g")
  expect headline(tab) == "You go up, so I go down to G2."
}

test "a click beside C4's column adds no note, and the stair above it does" {
  tab = open_tab("/")
  tab.resize(1366, 768)
  play_my_song(tab)
  tab.click("Finish")
  wait(5s)
  (c4, level) = middle_of(tab, css("[data-note=C4] rect"))
  for neighbor in ["B3", "D4"] {
    beside = middle_of(tab, css("[data-note={neighbor}] rect")).0
    click_at(tab, ((c4 + beside) / 2.0, level + 3.0))
    expect is_finished(tab) and line(tab) == "G3 F3 E3 C3"
  }

  tab.click(css(".stair text", text: "C4"))
  expect line(tab) == "C3 A2 G2 C3! E3!"
}
