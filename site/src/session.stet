// What's being played, and every way to change it.
import ./music/duet { Note, Song }
import ./music/scale { PlayerStep, middle_c }

pub var song = Song {}

pub live ranked = @song.rulebook.active()
pub live beats = @song.duet()

// The beat that the staircase shows, which is none until something has been played.
pub live shown = @beats.last()

pub fn play(step: PlayerStep) { @song.melody.push(Note { step }) }

// Moves the player up or down from its last note. At either end of its range, it stays put.
pub fn climb(steps: Int) {
  last = @song.melody.last() else return play(middle_c)
  if PlayerStep.of(last.step + steps) is some(step) { play(step) }
}
