import test_tabs { BrowserTab, css, open_blank_tab, role }
import ./music/rules { Rule }
import ./music/scale { PlayerStep, Scale, middle_c }
import ./puzzles/puzzle { Puzzle }
import ./sound/speaker { Speaker }
import ./sound/synth { Chord }

pub const home_row = "asdfghjkl;"

// Plays a melody on the computer's keyboard, with one letter for each note.
pub fn play_keys(tab: BrowserTab, letters: Str) {
  for letter in letters.chars { tab.press("{letter}") }
}

// The controls that generated sessions use.
pub type Control =
  | note(PlayerStep)
  | clear
  | finish
  | undo
  | redo
  | rule(Rule)
  | reset_rules
  | scale(Scale)
  | begin_here
  | let_contra_choose

// This uses the keyboard, since a toast may be covering a button.
pub fn press(tab: BrowserTab, control: Control) {
  match control {
    :note(step) => tab.press("{Char(home_row[step - middle_c])}")
    :clear => tab.press("n")
    :finish => tab.press("e")
    :undo => tab.press("backspace")
    :redo => tab.press("shift+backspace")
    :rule(rule) => tab.press_in(role(:switch, rule.title), "space")
    :reset_rules => tab.press_in("Reset", "enter")
    :scale(scale) => tab.press_in(scale.title, "enter")
    :begin_here => tab.press_in("Begin here", "enter")
    :let_contra_choose => tab.press_in("Let Contra choose", "enter")
  }
}

pub fn headline(tab: BrowserTab) -> Text { tab.texts(css(".headline")).join("") }

// The names of the steps that the player and the partner are on.
pub fn standing(tab: BrowserTab) -> Text {
  (tab.texts(css(".has-player")) + tab.texts(css(".has-partner"))).join(" ")
}

pub data SilentSpeaker {}

pub SilentSpeaker is Speaker {
  fn play(self, _chord: Chord) {}
  fn hush(self) {}
  fn wake(self) {}
}

// Every chord so far, as the player's and the partner's hertz. A "!" is the knock of a corner.
pub fn heard() -> List<Text> {
  Speaker.play.calls.map(call => {
    chord = call.args.chord
    knock = if chord.is_cornered { "!" } else { "" }
    "{chord.player.to_fixed(0)}/{chord.partner.to_fixed(0)}{knock}"
  })
}

// The score's beats, each as in "E4 over C3".
pub fn written(tab: BrowserTab) -> List<Text> {
  List.filled_by(tab.count(css(".beat")), at => {
    (_, notes) = tab.name_of(css(".beat:nth-of-type({at + 1})")).cut_text(": ")
    Text(notes else "")
  })
}

pub fn is_finished(tab: BrowserTab) -> Bool { tab.attribute("Finish", "aria-pressed") == "true" }

// Contra's notes in the score, with a "!" for a corner.
pub fn line(tab: BrowserTab) -> Text {
  notes = written(tab).map(beat => {
    "{beat.cut(',').0.words().list()[2]}{if beat.contains("breaking") { "!" } else { "" }}"
  })

  notes.join(" ")
}

pub fn tally(tab: BrowserTab) -> Text { tab.texts(css(".tally")).join("") }

pub fn show_beat(tab: BrowserTab, number: Int) {
  tab.press_in(css(".beat:nth-of-type({number})"), "enter")
}

// The target for the beat of the score that the stage shows.
pub const shown_beat = css(".beat[aria-current=true]")

// That beat's name, as in "Beat 4: F4 over A2".
pub fn shown_beat_name(tab: BrowserTab) -> Text { tab.name_of(shown_beat) }

pub fn chosen_scale(tab: BrowserTab) -> Text {
  tab.texts(css(".scales [aria-pressed=true]")).join(", ")
}

pub fn current_puzzle(tab: BrowserTab) -> Text {
  tab.texts(css(".choice[aria-current=true]")).join(", ")
}

// The keys that solve a puzzle in par.
pub table solution(puzzle: Puzzle) -> Str {
  :cellar   => "fgh"
  :trespass => "jhgfds"
  :sour     => "gjk"
  :stumble  => "hfs"
  :hollow   => "fsk"
  :gap      => "sdds"
  :heresy   => ";dl"
  :double   => "jhgda"
}

// Presses Share, and returns the link that it copies, without the site's name.
pub fn shared_link(tab: BrowserTab) -> Text {
  tab.press_in("Share", "enter")
  tab.copied()?.strip_prefix("https://page.test") else panic("Share copies a link to this site")
}

pub fn reason(tab: BrowserTab) -> Text { tab.texts(css(".reason")).join("") }

// A touch screen of this size.
pub fn open_phone(width: Int, height: Int, address: Str = "/") -> BrowserTab {
  tab = open_blank_tab()
  tab.add_touch_screen()
  tab.resize(width, height)
  tab.visit(address)
  tab
}

// A song that the player wouldn't want to lose, and a link that could take its place.
pub fn play_my_song(tab: BrowserTab) { play_keys(tab, "dfgh") }

pub fn has_my_song(tab: BrowserTab) -> Bool {
  written(tab) == ["E4 over C3", "F4 over A2", "G4 over G2", "A4 over C3, breaking “Be contrary”"]
}

pub const friends_link = "/#major.ABCDEFG.7j6j5j"

// All that a stray press could spoil.
pub data Work {
  score: List<Text>,
  scale: Text,
  rules: List<Text>,
  is_finished: Bool,
  can_undo: Bool,
  can_redo: Bool,
  kept: (Text?, Text?),
}

pub fn work_in(tab: BrowserTab) -> Work {
  Work {
    score: written(tab),
    scale: chosen_scale(tab),
    rules: tab.texts(css(".wall .label")),
    is_finished: is_finished(tab),
    can_undo: tab.is_enabled("Undo"),
    can_redo: tab.is_enabled("Redo"),
    kept: (tab.stored(:tab, "song"), tab.stored(:local, "song")),
  }
}

pub fn middle_of(tab: BrowserTab, target: Str) -> (F64, F64) {
  box = tab.bounding_box(target)
  (box.x + box.width / 2.0, box.y + box.height / 2.0)
}

// A step needs a target, so this gives a point of the window as a point of whatever covers it.
fn aim_at(tab: BrowserTab, point: (F64, F64)) -> (Text, F64, F64) {
  frame = css(if tab.count(css("dialog")) > 0 { "dialog" } else { "html" })
  box = tab.bounding_box(frame)
  (frame, point.0 - box.x, point.1 - box.y)
}

// Puts a finger on whatever is at this point of the window.
pub fn touch_at(tab: BrowserTab, point: (F64, F64)) {
  (frame, x, y) = aim_at(tab, point)
  tab.finger_down(frame, x, y)
}

pub fn tap_at(tab: BrowserTab, point: (F64, F64)) {
  touch_at(tab, point)
  tab.finger_up()
}

pub fn click_at(tab: BrowserTab, point: (F64, F64)) {
  (frame, x, y) = aim_at(tab, point)
  tab.point_at(frame, x, y)
  tab.pointer_down()
  tab.pointer_up()
}
