// Nothing that the player makes should be lost. These tests make any changes, and note each song
// that the page shows. Their model says which of those Undo, Redo and a reload should bring back,
// and which should be kept. It doesn't know what a change does, which is for wiring.tests.
import test_tabs { BrowserTab, css, open_tab }
import ../helpers {
  SilentSpeaker, chosen_scale, current_puzzle, press, shared_link, show_beat, written,
}
import ../music/duet { Song }
import ../music/rhythm { Note }
import ../music/rules { Rule }
import ../music/scale { PlayerStep, Scale }
import ../music/tunes { Tune }
import ../puzzles/puzzle { Puzzle }
import ../sharing/link
import ../sound/speaker { Speaker }

with test_tabs, Speaker = SilentSpeaker {}

// Every way that there is to change the song in free play, apart from Undo and Redo.
type Change =
  | play(PlayerStep)
  | clear
  | finish
  | begin_elsewhere
  | let_contra_choose
  | switch(Rule)
  | lower(Rule)
  | reset_rules
  | set_scale(Scale)
  | perform(Tune)
  | open_link(Scale, Rule, PlayerStep)

type Move = change(Change) | undo | redo | reload | try_puzzle(Puzzle, Climb)
type Climb = up | down
type Moves = List<Move> where it.size <= 6

const one_of_each: List<Change> = [
  :play(12), :begin_elsewhere, :finish, :set_scale(:minor), :let_contra_choose, :lower(:sweet),
  :switch(:below), :reset_rules, :perform(:carol), :open_link(:dorian, :contrary, 14), :clear,
]

test "no moves lose the player's song" (moves: Moves) {
  set_time_limit(120s)
  expect_no_loss(moves)
}

test "Undo takes back a change of each kind, and Redo puts it back" {
  set_time_limit(120s)
  expect_no_loss(one_of_each.map(change => Move.change(change)))
}

test "a change of each kind ends what could be redone, unless it changes nothing" {
  set_time_limit(120s)
  change = each(one_of_each)
  expect_no_loss([
    :change(:switch(:fifths)),
    :change(:play(10)),
    :change(change),
    :change(:play(11)),
    :undo,
    :change(change),
  ])
}

test "a reload after a change of each kind, or after its Undo or Redo, loses nothing" {
  set_time_limit(120s)
  after: List<Move> = each([:reload], [:undo, :reload], [:undo, :redo, :reload])
  expect_no_loss(one_of_each.flat_map(change => [Move.change(change)] + after))
}

test "each puzzle waits while the player is in free play" {
  set_time_limit(120s)
  expect_no_loss([:change(:play(12)), :try_puzzle(each(Puzzle.all), :up)])
}

test "a finished song waits during a puzzle, with its history" {
  expect_no_loss([:change(:play(12)), :change(:finish), :try_puzzle(:cellar, :up)])
}

test "an opening waits during a puzzle, and outlasts a tune or a link" {
  set_time_limit(120s)
  other: Change = each(:perform(:carol), :open_link(:dorian, :contrary, 14))
  expect_no_loss([
    :change(:play(12)),
    :change(:begin_elsewhere),
    :try_puzzle(:cellar, :up),
    :change(other),
    :reload,
  ])
}

test "a tune or a link is kept only while it has a change of the player's" {
  set_time_limit(120s)
  other: Move = each(:change(:perform(:carol)), :change(:open_link(:dorian, :contrary, 14)))
  after: List<Move> = each(
    [:change(:perform(:ode)), :undo],
    [:change(:finish), :change(:finish)],
    [:change(:clear), :undo, :try_puzzle(:cellar, :up)],
    [:change(:play(10)), :change(:perform(:ode)), :change(:play(11)), :undo],
  )
  expect_no_loss([Move.change(:play(12)), other] + after)
}

// A song that the page showed. It's borrowed if a tune or a link put it there.
data Step { song: Text, is_borrowed: Bool = false }

// `done` begins with the song that the page loaded, and ends with the one that it shows.
data Seen { done: List<Step>, undone: List<Step> = [] }

fn Seen.now(self) -> Text { @done[@done.size - 1].song }

// The last song, unless that's a tune or a link as it came. Then it's their own from before that.
fn own_song(done: [Step]) -> Text {
  last = done[done.size - 1].song
  at = done.find_last_where(step => step.is_borrowed) else return last
  if done[at].song == last { own_song(done[..at]) } else { last }
}

fn expect_no_loss(moves: [Move]) {
  tab = open_tab("/")
  var seen = Seen { done: [Step { song: song_in(tab) }] }
  for move in moves {
    match move {
      :change(change) => {
        make_change(tab, change)
        song = song_in(tab)
        if song != seen.now() {
          seen.done.push(Step { song, is_borrowed: change is :perform(_) | :open_link(_, _, _) })
          seen.undone.clear()
        }
      }
      :undo => expect_undo_to_go_back(tab, edit seen)
      :redo => expect_redo_to_go_forward(tab, edit seen)
      :reload => expect_reload_to_keep(tab, edit seen)
      :try_puzzle(chosen, climb) => expect_tabs_to_keep(tab, seen, chosen, climb)
    }

    expect_own_song_kept(tab, seen)
  }

  while seen.done.size > 1 { expect_undo_to_go_back(tab, edit seen) }
  expect tab.is_disabled("Undo")
  while not seen.undone.is_empty() { expect_redo_to_go_forward(tab, edit seen) }
  expect tab.is_disabled("Redo")
}

// Only a song with notes has a link to compare. A reload checks the scale and rules of the others.
fn expect_own_song_kept(tab: BrowserTab, seen: Seen) {
  own = own_song(seen.done)
  kept = tab.stored(:local, "song")
  expect tab.stored(:tab, "song") == kept
  match own.cut('#').1 {
    some(linked) => expect kept == linked
    none => expect kept?.ends_with(".") else true
  }
}

fn expect_undo_to_go_back(tab: BrowserTab, edit seen: Seen) {
  press(tab, :undo)
  if seen.done.size > 1 { seen.undone.push(seen.done.remove(seen.done.size - 1)) }
  expect song_in(tab) == seen.now()
  expect_own_song_kept(tab, seen)
}

fn expect_redo_to_go_forward(tab: BrowserTab, edit seen: Seen) {
  press(tab, :redo)
  if seen.undone.pop() is some(step) { seen.done.push(step) }
  expect song_in(tab) == seen.now()
  expect_own_song_kept(tab, seen)
}

// A link that's still in the address opens again, with the player's own song one Undo away.
fn expect_reload_to_keep(tab: BrowserTab, edit seen: Seen) {
  (shown, own) = (seen.now(), own_song(seen.done))
  tab.reload()
  seen = Seen { done: [Step { song: own }] }
  if tab.address().has('#') and shown != own {
    seen.done.push(Step { song: shown, is_borrowed: true })
  }

  expect song_in(tab) == seen.now()
}

// No puzzle is solved in one note, so the attempt is still open.
fn expect_tabs_to_keep(tab: BrowserTab, seen: Seen, chosen: Puzzle, climb: Climb) {
  tab.click("Corner Contra")
  tab.press_in(chosen.title, "enter")
  tab.press(climb.name)
  attempt = attempt_in(tab)
  glance_at_free_play(tab)
  expect attempt_in(tab) == attempt
  press(tab, :undo)
  glance_at_free_play(tab)
  press(tab, :redo)
  expect attempt_in(tab) == attempt
  tab.click("Free play")
  expect song_in(tab) == seen.now()
}

fn glance_at_free_play(tab: BrowserTab) {
  tab.click("Free play")
  tab.click("Corner Contra")
}

fn attempt_in(tab: BrowserTab) -> (Text, List<Text>, Bool) {
  (current_puzzle(tab), written(tab), tab.is_enabled("Undo"))
}

fn make_change(tab: BrowserTab, change: Change) {
  match change {
    :play(step) => press(tab, :note(step))
    :clear => press(tab, :clear)
    :finish => press(tab, :finish)
    :begin_elsewhere => if tab.is_enabled("Share") {
      show_beat(tab, 1)
      tab.press_in(css(".column:nth-child(1 of .legal:not(.chosen))"), "enter")
      press(tab, :begin_here)
    }
    :let_contra_choose => if tab.is_visible("Let Contra choose") { press(tab, :let_contra_choose) }
    :switch(rule) => press(tab, :rule(rule))
    :lower(rule) => {
      tab.press_in("Move {rule.title}", "space")
      tab.press("down")
      tab.press("space")
    }
    :reset_rules => if tab.is_enabled("Reset") { press(tab, :reset_rules) }
    :set_scale(scale) => press(tab, :scale(scale))
    :perform(tune) => tab.press_in(tune.title, "enter")
    :open_link(scale, highest, step) => {
      var song = Song { scale, melody: [Note { step }] }
      song.rulebook.move(highest, 0)
      tab.visit("/#{link.encode(song)}")
    }
  }
}

// The scale, the rules, and the melody with its rhythm and whether it's finished, as a link shows.
fn song_in(tab: BrowserTab) -> Text {
  rules = [".rule strong", ".rule.off strong"].map(selector => tab.texts(css(selector)).join(", "))
  settings = "{chosen_scale(tab)}; {rules.join("; ")}"
  if tab.is_disabled("Share") { settings } else { "{settings}; {shared_link(tab)}" }
}
