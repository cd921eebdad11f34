// The proofs stop at Song.duet and at Contra's speech. These tests check that the page hands those
// the player's own song, and shows and sounds what they return.
import test_tabs { BrowserTab, css, open_blank_tab }
import ./helpers { SilentSpeaker, heard, press, standing, written }
import ./music/beat { Beat }
import ./music/duet { Song }
import ./music/partner
import ./music/rhythm { Note }
import ./music/rulebook { Rulebook }
import ./music/rules { Rule }
import ./music/scale { PartnerStep, PlayerStep, Scale, partner_steps, player_steps }
import ./music/speech
import ./sharing/link
import ./sound/speaker { Speaker }

with test_tabs, Speaker = SilentSpeaker {}

type Move =
  | play(PlayerStep)
  | switch(Rule)
  | reset_rules
  | set_scale(Scale)
  | finish
  | undo
  | redo
  | clear
  | look_back
  | ask(PartnerStep)
  | begin_here
  | let_contra_choose

type Moves = List<Move> where it.size <= 8
type Steps = List<PlayerStep> where it.size <= 6

data Model {
  song: Song,
  earlier_songs: List<Song>,
  later_songs: List<Song> = [],
  at: Int,
  asked: PartnerStep? = none,
}

test "the page shows the proved duet, whatever is played or changed" (
  steps: Steps,
  lowest: Rule,
  highest: Rule,
  is_finished: Bool,
  opening: PartnerStep?,
  moves: Moves,
) {
  set_time_limit(120s)
  var song = Song { melody: steps.map(step => Note { step }) }
  song.is_finished = is_finished and not steps.is_empty()
  if not steps.is_empty() { song.opening = opening }
  song.rulebook.move(lowest, 6)
  song.rulebook.move(highest, 0)
  expect_page_to_follow(song, moves)
}

test "the page shows the proved duet through corners, with the ranking upside down" {
  set_time_limit(120s)
  var song = Song { scale: :harmonic, melody: [12, 13, 14, 15].map(step => Note { step }) }
  for rule in Rule.all { song.rulebook.move(rule, 0) }
  expect song.duet().any(beat => beat.is_cornered())
  expect_page_to_follow(song, [
    :ask(5), :switch(:singable), :play(16), :set_scale(:dorian), :look_back, :ask(11), :play(10),
    :switch(:contrary), :clear, :undo, :look_back, :reset_rules, :undo, :undo, :look_back, :ask(3),
    :redo, :redo, :look_back, :redo,
  ])
}

test "the page shows the proved duet as Finish goes on and off" {
  set_time_limit(120s)
  song = Song { melody: [17, 16, 15, 14, 13, 12, 11, 10].map(step => Note { step }) }
  expect_page_to_follow(song, [
    :finish, :ask(5), :switch(:contrary), :undo, :look_back, :ask(9), :set_scale(:harmonic),
    :play(14), :undo, :finish, :finish, :clear, :finish, :undo, :undo, :redo,
  ])
}

test "the page shows the proved duet as an opening is given, barred and dropped" {
  set_time_limit(120s)
  song = Song { scale: :minor, melody: [13, 12].map(step => Note { step }) }
  expect_page_to_follow(song, [
    :look_back, :ask(1), :begin_here, :ask(2), :begin_here, :set_scale(:major), :ask(2),
    :begin_here, :finish, :set_scale(:dorian), :let_contra_choose, :undo, :play(14), :clear,
    :play(13), :undo, :undo,
  ])
}

test "the page shows the proved duet where the voices meet and cross" {
  set_time_limit(120s)
  var song = Song {
    scale: each(Scale.all),
    melody: player_steps.reversed().map(step => Note { step }),
  }

  song.rulebook.move(:contrary, 0)
  expect song.duet().any(beat => beat.reply > beat.turn.player)
  expect_page_to_follow(song, [:ask(10), :look_back])
}

fn expect_page_to_follow(song: Song, moves: [Move]) {
  // A link can't carry a song with no notes, so the browser has kept that one.
  (tab, is_kept) = (open_blank_tab(), song.melody.is_empty())
  if is_kept { tab.store(:local, "song", link.encode(song)) }
  tab.visit(if is_kept { "/" } else { "/#{link.encode(song)}" })
  earlier_songs: List<Song> = if is_kept { [] } else { [Song {}] }
  var model = Model { song, earlier_songs, at: song.melody.size - 1 }
  expect_page_to_show(tab, model)
  for move in moves {
    (chords_before, song_before) = (heard().size, model.song)
    is_heard = make_move(tab, edit model, move)
    if move is not (:undo | :redo) and model.song != song_before {
      model.earlier_songs.push(song_before)
      model.later_songs.clear()
    }

    expect_page_to_show(tab, model)
    expect heard()[chords_before..] == if is_heard { [model.chord()] } else { [] }
  }
}

// Makes the move both on the page and in the model, and returns whether it should sound a chord.
fn make_move(tab: BrowserTab, edit model: Model, move: Move) -> Bool {
  match move {
    :play(step) => {
      press(tab, :note(step))
      model.song.is_finished = false
      model.show_end_of(model.song.melody + [Note { step }])
      return true
    }
    :switch(rule) => {
      press(tab, :rule(rule))
      model.song.rulebook.switch(rule, not model.song.rulebook.is_on(rule))
    }
    :reset_rules => if model.song.rulebook != Rulebook() {
      press(tab, :reset_rules)
      model.song.rulebook = Rulebook()
    }
    :set_scale(scale) => {
      press(tab, :scale(scale))
      model.song.scale = scale
    }
    :finish => {
      press(tab, :finish)
      if model.song.melody.is_empty() { return false }
      model.song.is_finished = not model.song.is_finished
      model.show_end_of(model.song.melody)
      if model.song.is_finished {
        // This stops the playback at its first beat, if that wasn't its last.
        if model.song.melody.size > 1 { tab.press("p") }
        model.at = 0
        return true
      }
    }
    :undo => {
      press(tab, :undo)
      if model.earlier_songs.pop() is some(before) {
        model.later_songs.push(replace(edit model.song, before))
      }

      model.show_end_of(model.song.melody)
    }
    :redo => {
      press(tab, :redo)
      if model.later_songs.pop() is some(after) {
        model.earlier_songs.push(replace(edit model.song, after))
        model.show_end_of(model.song.melody)
      }
    }
    :clear => {
      press(tab, :clear)
      (model.song.is_finished, model.song.opening) = (false, none)
      model.show_end_of([])
    }
    :look_back => {
      tab.press("left")
      if model.at > 0 {
        (model.at, model.asked) = (model.at - 1, none)
        return true
      }
    }
    :ask(step) => if model.at >= 0 {
      tab.click("Ask about {model.song.scale.note_name(step)}")
      model.asked = if model.asked == step { none } else { step }
      return model.asked is not none
    }
    :begin_here => if model.can_begin() {
      press(tab, :begin_here)
      model.song.opening = model.asked.take()
      return true
    }
    :let_contra_choose => if model.can_drop_opening() {
      press(tab, :let_contra_choose)
      (model.song.opening, model.asked) = (none, none)
      return true
    }
  }

  false
}

fn Model.offers_to_begin(self) -> Bool {
  @at == 0 and @asked is some(step) and step != @song.duet()[0].reply
}

// This tries the opening, where the page has to foresee whether it would be sung.
fn Model.can_begin(self) -> Bool {
  @offers_to_begin() and Song { ..@song, opening: @asked }.duet()[0].reply == @asked
}

fn Model.can_drop_opening(self) -> Bool { @at == 0 and @song.opening is not none }

fn Model.show_end_of(edit self, take melody: List<Note>) {
  (@at, @asked) = (melody.size - 1, none)
  @song.melody = melody
}

fn Model.chord(self) -> Text {
  beat = @song.duet()[@at]
  player = @song.scale.frequency(@song.melody[@at].step)
  partner_hertz = @song.scale.frequency(@asked else beat.reply)
  knock = if @asked is none and beat.is_cornered() { "!" } else { "" }
  "{player.to_fixed(0)}/{partner_hertz.to_fixed(0)}{knock}"
}

fn expect_page_to_show(tab: BrowserTab, model: Model) {
  song = model.song
  (beats, active) = (song.duet(), song.rulebook.active())
  expect tab.texts(css(".rule strong")) == titles(song.rulebook.ranking)
  expect tab.texts(css(".rule:not(.off) strong")) == titles(active)
  expect tab.texts(css(".wall .label")) == titles(active)
  expect tab.is_disabled("Redo") == model.later_songs.is_empty()
  expect_score_to_show(tab, song)
  expect tab.texts(css(".ways-out")) == player_steps.map(step => ways_out_after(song, step))
  expect tab.is_visible("Begin here") == model.offers_to_begin()
  if model.offers_to_begin() { expect tab.is_enabled("Begin here") == model.can_begin() }
  expect tab.is_visible("Let Contra choose") == model.can_drop_opening()

  beat = beats.get(model.at) else return
  step = model.asked else beat.reply
  said = speech.discuss(beat, active, step)
  expect tab.texts(css(".bubble p"))
    == [said.headline, said.reason, speech.measure(beat.turn, step)]
  expect standing(tab)
    == "{song.scale.note_name(beat.turn.player)} {song.scale.note_name(beat.reply)}"
  expect tab.texts(css(".label.broken")) == titles(beat.broken)
  expect tab.texts(css(".rule.broken strong")) == titles(beat.broken)
  expect_wall_to_show(tab, beat, active)
}

fn expect_score_to_show(tab: BrowserTab, song: Song) {
  improvised = Song { ..song, is_finished: false }.duet()
  var expected = List<Text>(), changed = 0
  for at, beat in song.duet() {
    expected.push(in_score(song.scale, beat))
    if improvised[at].reply != beat.reply {
      expected[at].add(", improvised {song.scale.note_name(improvised[at].reply)}")
      changed += 1
    }
  }

  expect written(tab) == expected and tab.count(css(".improvised")) == changed
  expect tab.texts(css(".tally"))[0].ends_with(" · {changed} changed") == song.is_finished
  expect tab.count(css(".double-bar")) == Int(song.is_finished)
}

fn expect_wall_to_show(tab: BrowserTab, beat: Beat, active: [Rule]) {
  var crosses = List<Text>(), legal = List<Text>()
  for step in partner_steps {
    column = "[data-note='{beat.turn.scale.note_name(step)}']"
    barring = active.filter(rule => beat.turn.breaks(rule, step))
    crosses.append(barring.map(rule => "{column} [data-rule={rule.name}]"))
    if barring.is_empty() { legal.push("{column}.legal") }
  }

  expect tab.count(css(".cross")) == crosses.size and count_of_any(tab, crosses) == crosses.size
  expect tab.count(css(".legal")) == legal.size and count_of_any(tab, legal) == legal.size
  expect tab.texts(css(".count .numeral")) == ["{legal.size}"]
}

fn count_of_any(tab: BrowserTab, selectors: [Text]) -> Int {
  if selectors.is_empty() { 0 } else { tab.count(css(selectors.join(", "))) }
}

fn titles(listed: [Rule]) -> List<Text> { listed.map(rule => Text(rule.title)) }

fn in_score(scale: Scale, beat: Beat) -> Text {
  gap = scale.pitch(beat.turn.player) - scale.pitch(beat.reply)
  place = if gap > 0 { "over" } else if gap < 0 { "under" } else { "with" }
  notes = "{scale.note_name(beat.turn.player)} {place} {scale.note_name(beat.reply)}"
  if beat.is_cornered() { "{notes}, breaking {speech.quote_rules(beat.broken)}" } else { notes }
}

// This plays the note, where the page has to foresee it.
fn ways_out_after(song: Song, step: PlayerStep) -> Text {
  longer = Song { ..song, melody: song.melody + [Note { step }], is_finished: false }
  turn = longer.duet()[song.melody.size].turn
  count = partner.legal_replies(turn, song.rulebook.active()).size
  if count == 0 { "Trap!" } else { count.with_noun("way out", "ways out") }
}
