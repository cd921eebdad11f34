// How the puzzle that has the stage is going, and the ways into it and out of it.
import ../session/playhead
import ../session/session
import ./progress
import ./puzzle { Puzzle }

// A puzzle's first note is played for the player, and can't be taken back. Free play has none.
pub live given_notes = session.puzzle.map(current => current.song().melody) else []
pub live notes_played = session.song.melody.size - @given_notes.size

pub live is_solved =
  session.puzzle is some(current) and session.beats.any(beat => current.is_solved_by(beat))

pub fn record_if_solved() {
  if @is_solved and session.puzzle is some(current) { progress.record(current, @notes_played) }
}

pub fn start(chosen: Puzzle) {
  playhead.go_to_end()
  session.start_puzzle(chosen)
  playhead.strike()
}

// Goes back to the attempt that's waiting, or else on to a puzzle that hasn't been solved.
pub fn resume() {
  playhead.go_to_end()
  session.resume_puzzle(progress.first_unsolved() else :cellar)
  playhead.strike()
}

pub fn play_freely() {
  playhead.go_to_end()
  session.leave_puzzle(is_solved: @is_solved)
}
