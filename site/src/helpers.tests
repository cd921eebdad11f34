import test_tabs { BrowserTab, css }

// Plays a melody on the computer's keyboard, with one letter for each note.
pub fn play_keys(tab: BrowserTab, letters: Str) {
  for letter in letters.chars { tab.press("{letter}") }
}

pub fn headline(tab: BrowserTab) -> Text { tab.texts(css(".headline")).join("") }

// The names of the steps that the player and the partner are on.
pub fn standing(tab: BrowserTab) -> Text {
  (tab.texts(css(".has-player")) + tab.texts(css(".has-partner"))).join(" ")
}
