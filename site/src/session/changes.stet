// Every way to change the song, apart from playing a note.
import ../music/duet { Song }
import ../music/rulebook { Rulebook }
import ../music/rules { Rule }
import ../music/scale { PartnerStep, Scale }
import ../music/tunes { Tune }
import ../puzzles/attempt
import ./playhead
import ./session

pub live can_clear = attempt.notes_played > 0
pub live can_finish = session.puzzle is none and not session.song.melody.is_empty()

pub fn clear() {
  if not @can_clear { return }
  playhead.go_to_end()
  session.revise(it => it = it.with_melody(attempt.given_notes))
}

pub fn toggle_finish() {
  if not @can_finish { return }
  playhead.go_to_end()
  session.revise(it => it.is_finished = not it.is_finished)
  if session.song.is_finished { playhead.play_back() }
}

pub fn set_opening(opening: PartnerStep?) {
  session.revise(it => it.opening = opening)
  playhead.review(0)
}

pub fn undo() {
  playhead.go_to_end()
  session.redraft(it => it.undo())
}

pub fn redo() {
  if not session.can_redo { return }
  playhead.go_to_end()
  session.redraft(it => it.redo())
}

pub fn perform(tune: Tune) {
  playhead.go_to_end()
  borrowed = session.song.with_melody(tune.melody())
  session.redraft(it => it.borrow(borrowed))
  playhead.play_back()
}

// Puts a link's song in free play. Undo brings back the one that was there.
pub fn open(shared: Song) {
  attempt.play_freely()
  session.borrow_link(shared)
}

// These leave the playhead where it is, so that they can be heard during playback.
pub fn switch_rule(rule: Rule, is_on: Bool) {
  session.revise(it => it.rulebook.switch(rule, is_on))
}

pub fn move_rule(rule: Rule, rank: Size) { session.revise(it => it.rulebook.move(rule, rank)) }

pub fn reset_rules() { session.revise(it => it.rulebook = Rulebook()) }

pub fn set_scale(scale: Scale) { session.revise(it => it.scale = scale) }
