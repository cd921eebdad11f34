// What's being played, and every way to change it.
import ./draft { Draft }
import ./keeping
import ./modes { Modes }
import ./playhead
import ../music/duet { Beat, Note, Song }
import ../music/partner
import ../music/rulebook { Rulebook }
import ../music/rules { Rule }
import ../music/scale { PartnerStep, PlayerStep, Scale, middle_c }
import ../music/tunes { Tune }
import ../puzzles/progress
import ../puzzles/puzzle { Puzzle }
import ../sharing/address
import ../sound/chords

var modes = Modes(Draft(keeping.recall()))
pub live song = @modes.draft().song()
pub live puzzle = @modes.puzzle()

var last_played = Clock.monotonic()

pub live ranked = @song.rulebook.active()
pub live beats = @song.duet()

// What the duet would be with Finish off.
pub live improvised = if @song.is_finished { @song.improvised() } else { @beats }

pub live can_undo = @modes.draft().can_undo()
pub live can_redo = @modes.draft().can_redo()
pub live can_clear = @notes_played > 0
pub live can_finish = @puzzle is none and not @song.melody.is_empty()

live can_change_opening = @puzzle is none and playhead.position == 0
pub live can_drop_opening = @can_change_opening and @song.opening is not none

// The note that Begin here is offered for.
pub live proposed_opening = if @can_change_opening and playhead.asked != playhead.shown?.reply {
  playhead.asked
} else {
  none
}

// A puzzle's first note is played for the player, and can't be taken back.
live given_notes = @puzzle.map(current => current.song().melody) else []
pub live notes_played = @song.melody.size - @given_notes.size
pub live is_solved = @puzzle is some(current) and @beats.any(beat => current.is_solved_by(beat))

pub fn can_play(step: PlayerStep) -> Bool { can_follow(@beats.last(), step) }

fn can_follow(last: read Beat?, step: PlayerStep) -> Bool {
  current = @puzzle else return true
  last is some(beat) and current.allows(beat, step)
}

pub fn play(step: PlayerStep) {
  if sound_ahead([step]) { write_down(step, Clock.monotonic()) }
}

// Sounds the chord that the last of these notes would make if they were played next, and leaves the
// song alone. Returns false if they can't be played.
pub fn sound_ahead(steps: [PlayerStep]) -> Bool {
  var last: Beat? = copy @improvised.last()
  for step in steps {
    if not can_follow(last, step) { return false }
    last = duet.answer(duet.next_turn(@song.scale, last, step), @ranked)
  }

  if last is some(beat) { chords.sound(beat) }
  true
}

// Adds a note to the song, once it has sounded.
pub fn write_down(step: PlayerStep, sounded: MonotonicTime) {
  if not can_play(step) { return }
  note = Note { step, delay: duet.ticks_in(sounded - @last_played) }
  playhead.go_to_end()
  revise(it => it.add_note(note))
  @last_played = sounded
  playhead.act_out()
  if @is_solved and @puzzle is some(current) { progress.record(current, @notes_played) }
}

// Moves the player up or down from its last note. At either end of its range, it stays put.
pub fn climb(steps: Int) {
  last = @song.melody.last() else return play(middle_c)
  if PlayerStep.of(last.step + steps) is some(step) { play(step) }
}

pub fn clear() {
  if not @can_clear { return }
  playhead.go_to_end()
  revise(it => it = it.with_melody(@given_notes))
}

pub fn toggle_finish() {
  if not @can_finish { return }
  playhead.go_to_end()
  revise(it => it.is_finished = not it.is_finished)
  if @song.is_finished { playhead.play_back() }
}

pub fn can_begin_on(step: PartnerStep) -> Bool {
  @beats.first() is some(beat) and partner.is_legal(beat.turn, @ranked, step)
}

pub fn set_opening(opening: PartnerStep?) {
  revise(it => it.opening = opening)
  playhead.review(0)
}

pub fn undo() {
  playhead.go_to_end()
  redraft(it => it.undo())
}

pub fn redo() {
  if not @can_redo { return }
  playhead.go_to_end()
  redraft(it => it.redo())
}

// Makes a change of the player's own.
fn revise(make_change: fn(edit Song)) {
  var revised = @song
  make_change(edit revised)
  redraft(it => it.change(revised))
}

// The player's own song is saved only when it changes, since another tab may have saved a newer
// one.
fn redraft(make_change: fn(edit Draft)) {
  (shown_before, own_before) = (@song, @modes.draft().own_song())
  make_change(edit @modes.draft())
  if @puzzle is not none { return }
  if @modes.draft().own_song() != own_before { keeping.keep(@modes.draft().own_song()) }
  if @song != shown_before { address.drop_link() }
}

pub fn perform(tune: Tune) {
  playhead.go_to_end()
  borrowed = @song.with_melody(tune.melody())
  redraft(it => it.borrow(borrowed))
  playhead.play_back()
}

pub fn start_puzzle(chosen: Puzzle) {
  playhead.go_to_end()
  @modes.start(chosen)
  playhead.strike()
}

pub fn return_to_puzzles() {
  playhead.go_to_end()
  @modes.resume(progress.first_unsolved() else :cellar)
  playhead.strike()
}

pub fn play_freely() {
  playhead.go_to_end()
  @modes.leave_puzzle(is_solved: @is_solved)
}

// Puts a link's song in free play. This goes around `redraft`, which would take the link out of the
// address before the player had changed anything. Nothing needs saving, since borrowing a song
// never changes which is the player's own.
pub fn open(shared: Song) {
  play_freely()
  @modes.draft().borrow(shared)
}

pub fn switch_rule(rule: Rule, is_on: Bool) { revise(it => it.rulebook.switch(rule, is_on)) }

pub fn move_rule(rule: Rule, rank: Size) { revise(it => it.rulebook.move(rule, rank)) }

pub fn reset_rules() { revise(it => it.rulebook = Rulebook()) }

pub fn set_scale(scale: Scale) { revise(it => it.scale = scale) }

// How many legal replies the partner would have, if the player played this next. That would turn
// Finish off.
pub fn ways_out(step: PlayerStep) -> Int {
  partner.legal_replies(duet.next_turn(@song.scale, @improvised.last(), step), @ranked).size
}

// The improvised reply at this position, if finishing the song has changed it.
pub fn replaced_reply(at: Int) -> PartnerStep? {
  reply = (try @improvised.get(at)).reply
  if reply == @beats[at].reply { none } else { reply }
}
