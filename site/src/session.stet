// What's being played, and every way to change it.
import ./music/duet { Beat, Note, Song }
import ./music/scale { PlayerStep, middle_c }
import ./sound/speaker { Speaker }
import ./sound/synth { Chord }

pub var song = Song {}
pub var is_muted = false

// Counts the chords that have been struck, so that a repeated one can be animated too.
pub var cue = 0

pub live ranked = @song.rulebook.active()
pub live beats = @song.duet()

// The beat that the staircase shows, which is none until something has been played.
pub live shown = @beats.last()

pub fn play(step: PlayerStep) {
  @song.melody.push(Note { step })
  strike()
}

// Moves the player up or down from its last note. At either end of its range, it stays put.
pub fn climb(steps: Int) {
  last = @song.melody.last() else return play(middle_c)
  if PlayerStep.of(last.step + steps) is some(step) { play(step) }
}

pub fn toggle_mute() { @is_muted = not @is_muted }

fn strike() {
  @cue += 1
  if not @is_muted and @shown is some(beat) { Speaker.play(chord_of(beat)) }
}

fn chord_of(beat: Beat) -> Chord {
  scale = beat.turn.scale
  Chord {
    player: scale.frequency(beat.turn.player),
    partner: scale.frequency(beat.reply),
    is_cornered: beat.is_cornered(),
  }
}
