// Sounds the two voices together, unless the page is muted.
import ../music/beat { Beat }
import ../music/rules { Turn }
import ../music/scale { PartnerStep }
import ./speaker { Speaker }
import ./synth { Chord }

pub var is_muted = false

pub fn toggle_mute() {
  @is_muted = not @is_muted
  if @is_muted { Speaker.hush() }
}

pub fn sound(beat: Beat) { play(beat.turn, beat.reply, is_cornered: beat.is_cornered()) }

// Sounds a beat as if the partner had answered with `step`. Only a real corner gets a knock.
pub fn try_out(beat: Beat, step: PartnerStep) { play(beat.turn, step, is_cornered: false) }

fn play(turn: Turn, reply: PartnerStep, is_cornered: Bool) {
  if @is_muted { return }
  scale = turn.scale
  Speaker.play(Chord {
    player: scale.frequency(turn.player),
    partner: scale.frequency(reply),
    is_cornered,
  })
}
