// Playing a note: whether it may be played, what it would bring, and adding it to the song.
import ../music/beat { Beat, answer, next_turn }
import ../music/partner
import ../music/rhythm { Note, ticks_in }
import ../music/scale { PlayerStep, middle_c }
import ../puzzles/attempt
import ../sound/chords
import ./playhead
import ./session

var last_played = Clock.monotonic()

pub fn can_play(step: PlayerStep) -> Bool { can_follow(session.beats.last(), step) }

fn can_follow(last: read Beat?, step: PlayerStep) -> Bool {
  current = session.puzzle else return true
  last is some(beat) and current.allows(beat, step)
}

// The beat that the last of these notes would make if they were played next, or none if a puzzle
// doesn't allow them. A note turns Finish off, so they follow the improvised line.
pub fn foresee(steps: [PlayerStep]) -> Beat? {
  var last: Beat? = copy session.improvised.last()
  for step in steps {
    if not can_follow(last, step) { return none }
    last = answer(next_turn(session.song.scale, last, step), session.ranked)
  }

  last
}

// How many legal replies the partner would have, if the player played this next.
pub fn ways_out(step: PlayerStep) -> Int {
  turn = next_turn(session.song.scale, session.improvised.last(), step)
  partner.legal_replies(turn, session.ranked).size
}

pub fn play(step: PlayerStep) {
  beat = foresee([step]) else return
  chords.sound(beat)
  write_down(step, Clock.monotonic())
}

// Moves the player up or down from its last note. At either end of its range, it stays put.
pub fn climb(steps: Int) {
  last = session.song.melody.last() else return play(middle_c)
  if PlayerStep.of(last.step + steps) is some(step) { play(step) }
}

// Adds a note to the song, once it has sounded. The song may have changed since then, if a finger
// has been resting on the key.
pub fn write_down(step: PlayerStep, sounded: MonotonicTime) {
  if not can_play(step) { return }
  note = Note { step, delay: ticks_in(sounded - @last_played) }
  playhead.go_to_end()
  session.revise(it => it.add_note(note))
  @last_played = sounded
  playhead.act_out()
  attempt.record_if_solved()
}
