// Nothing that the player makes should be lost. These tests have no model of the page. They make
// any changes, and compare what's there afterward with what was there before.
import test_tabs { BrowserTab, css, open_tab, role }
import ./helpers { SilentSpeaker }
import ./music/duet { Note, Song }
import ./music/rules { Rule }
import ./music/scale { PlayerStep, Scale }
import ./music/tunes { Tune }
import ./sharing/link
import ./sound/speaker { Speaker }

with test_tabs, Speaker = SilentSpeaker {}

// Every way that there is to change the song in free play, apart from Undo.
type Change =
  | play(PlayerStep)
  | clear
  | switch(Rule)
  | lower(Rule)
  | reset_rules
  | set_scale(Scale)
  | perform(Tune)
  | open_link(Scale, Rule, PlayerStep)

type Changes = List<Change> where it.size <= 6

const one_of_each: List<Change> = [
  :play(12), :set_scale(:minor), :lower(:sweet), :switch(:below), :reset_rules, :perform(:carol),
  :open_link(:dorian, :contrary, 14), :clear,
]

test "Undo takes back any changes, one at a time" (changes: Changes) {
  set_time_limit(120s)
  expect_undo_to_retrace(changes)
}

test "Undo takes back a change of each kind" {
  set_time_limit(120s)
  expect_undo_to_retrace(one_of_each)
}

fn expect_undo_to_retrace(changes: [Change]) {
  tab = open_tab("/")
  var earlier = List<Text>(), now = song_in(tab)
  for change in changes {
    make_change(tab, change)
    changed = song_in(tab)
    if changed != now { earlier.push(replace(edit now, changed)) }
  }

  while earlier.pop() is some(before) {
    tab.press("backspace")
    expect song_in(tab) == before
  }

  expect tab.is_disabled("Undo")
}

// These use the keyboard, since a toast may be covering a button.
fn make_change(tab: BrowserTab, change: Change) {
  match change {
    :play(step) => tab.press("asdfghjkl;"[step - 10..step - 9])
    :clear => tab.press("n")
    :switch(rule) => tab.press_in(role(:switch, rule.title), "space")
    :lower(rule) => {
      tab.press_in("Move {rule.title}", "space")
      tab.press("down")
      tab.press("space")
    }
    :reset_rules => if tab.is_enabled("Reset") { tab.press_in("Reset", "enter") }
    :set_scale(scale) => tab.press_in(scale.title, "enter")
    :perform(tune) => tab.press_in(tune.title, "enter")
    :open_link(scale, highest, step) => {
      var song = Song { scale, melody: [Note { step }] }
      song.rulebook.move(highest, 0)
      tab.visit("/#{link.encode(song)}")
    }
  }
}

// The scale, the rules, and the melody with its rhythm, which only a link shows.
fn song_in(tab: BrowserTab) -> Text {
  settings = [".scales [aria-pressed=true]", ".rule strong", ".rule.off strong"]
    .map(selector => tab.texts(css(selector)).join(", "))
    .join("; ")
  if tab.is_disabled("Share") { return settings }
  tab.press_in("Share", "enter")
  "{settings}; {tab.copied() else panic("Share copies a link")}"
}
