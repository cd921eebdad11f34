// What's being played, and every way to change it.
import ./music/duet { Note, Song }
import ./music/rulebook { Rulebook }
import ./music/rules { Rule, Turn }
import ./music/scale { PartnerStep, PlayerStep, Scale, middle_c }
import ./sound/speaker { Speaker }
import ./sound/synth { Chord }

pub var song = Song {}
pub var is_muted = false

// Counts the chords that have been struck, so that a repeated one can be animated too.
pub var cue = 0

// The step that the player has asked the partner about.
pub var asked: PartnerStep? = none

pub live ranked = @song.rulebook.active()
pub live beats = @song.duet()

// The beat that the staircase shows, which is none until something has been played.
pub live shown = @beats.last()

pub fn play(step: PlayerStep) {
  @song.melody.push(Note { step })
  strike()
}

// Moves the player up or down from its last note. At either end of its range, it stays put.
pub fn climb(steps: Int) {
  last = @song.melody.last() else return play(middle_c)
  if PlayerStep.of(last.step + steps) is some(step) { play(step) }
}

pub fn switch_rule(rule: Rule, is_on: Bool) { @song.rulebook.switch(rule, is_on) }

pub fn move_rule(rule: Rule, rank: Size) { @song.rulebook.move(rule, rank) }

pub fn reset_rules() { @song.rulebook = Rulebook() }

pub fn set_scale(scale: Scale) { @song.scale = scale }

pub fn toggle_mute() { @is_muted = not @is_muted }

pub fn is_broken(rule: Rule) -> Bool { @shown?.broken.has(rule) else false }

// Sounds the shown beat as if the partner had answered with `step`. Asking again puts the question
// away.
pub fn ask(step: PartnerStep) {
  beat = @shown else return
  if @asked == step {
    @asked = none
  } else {
    @asked = step
    sound(beat.turn, step, is_cornered: false)
  }
}

fn strike() {
  beat = @shown else return
  @cue += 1
  @asked = none
  sound(beat.turn, beat.reply, is_cornered: beat.is_cornered())
}

fn sound(turn: Turn, reply: PartnerStep, is_cornered: Bool) {
  if @is_muted { return }
  scale = turn.scale
  Speaker.play(Chord {
    player: scale.frequency(turn.player),
    partner: scale.frequency(reply),
    is_cornered,
  })
}
