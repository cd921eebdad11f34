// Which beat the stage shows, as the player looks back or the duet is played back, and which note
// they're asking about there. Nothing here changes the song.
import ../music/rules { Rule }
import ../music/scale { PartnerStep }
import ../puzzles/hint
import ../sound/chords
import ./session

// The beat that the player has gone back to. When it's none, the last one is shown.
var bookmark: Int? = none

// The step that the player has asked the partner about.
pub var asked: PartnerStep? = none

// Counts the chords that have been struck, so that a repeated one can be animated too.
pub var cue = 0

// The beat that the staircase shows, which is none until something has been played.
pub live position = @bookmark else session.beats.size - 1
pub live shown = session.beats.get(@position)

pub fn is_broken(rule: Rule) -> Bool { @shown?.broken.has(rule) else false }

// Follows the last beat again, in silence. Whatever may change the melody calls this first, so that
// no playback, question or hint is left over from the old one.
pub fn go_to_end() {
  play_back.stop()
  @bookmark = none
  @asked = none
  hint.put_away()
}

// Shows and sounds the beat at this position, if there is one.
pub fn review(at: Int) {
  if not 0 <= at < session.beats.size { return }
  play_back.stop()
  @bookmark = at
  strike()
}

pub fn toggle_playback() {
  if play_back.running { play_back.stop() } else { play_back() }
}

// A change to the melody stops this. A change to the rules doesn't, and is heard from the next
// beat.
pub action play_back() {
  restart if running

  for at, note in copy session.song.melody {
    if at > 0 { await sleep(note.wait()) }
    @bookmark = at
    strike()
  }
}

// Sounds the shown beat as if the partner had answered with `step`. Asking again puts the question
// away.
pub fn ask(step: PartnerStep) {
  beat = @shown else return
  if @asked == step {
    @asked = none
  } else {
    @asked = step
    chords.try_out(beat, step)
  }
}

// Has the doorkeepers act the shown beat out, and sounds it.
pub fn strike() {
  beat = @shown else return
  act_out()
  chords.sound(beat)
}

// The same in silence, for a note that has sounded already.
pub fn act_out() {
  @cue += 1
  @asked = none
}
