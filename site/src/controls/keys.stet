// The player's ten notes, on the screen and on the computer's keyboard.
import ../music/scale { PlayerStep, player_steps }
import ../puzzles/hint
import ../session/notes
import ../session/playhead
import ../session/session
import ../sound/speaker { Speaker }
import ../viewport
import ./fingers

// These name physical keys, so that the notes stay in a row on any layout.
const home_row: List<Text> = [
  "KeyA", "KeyS", "KeyD", "KeyF", "KeyG", "KeyH", "KeyJ", "KeyK", "KeyL", "Semicolon",
]

const home_row_caps: List<Text> = ["A", "S", "D", "F", "G", "H", "J", "K", "L", ";"]

// Plays the note that a key stands for, and returns false if it doesn't stand for one.
pub fn play_key(event: KeyEvent) -> Bool {
  if event.ctrl or event.meta or event.alt or event.in_text_field { return false }
  position = home_row.find(event.code) else return false
  event.prevent_default()
  if not event.repeat { notes.play(player_steps[position]) }
  true
}

fn press(step: PlayerStep, event: PointerEvent) {
  if event.button != 0 { return }
  if event.touch or event.pen { fingers.land(event.id, step) } else { notes.play(step) }
}

pub view Keys() {
  <div class="keys" class.zoomed={viewport.is_zoomed} role="group" aria-label="Your notes">
    for position, step in player_steps key step {
      <Key step={step} cap={home_row_caps[position]}/>
    }
  </div>
}

view Key(step: PlayerStep, cap: Str) {
  live name = session.song.scale.note_name(step)
  live ways_out = notes.ways_out(step)

  // An instrument sounds on the way down. A click that counts no presses came from the keyboard or
  // a screen reader.
  <button
    class="plain key"
    class.sounding={playhead.shown?.turn.player == step or fingers.is_on(step)}
    class.trap={@ways_out == 0}
    class.hinted={hint.trap?.first() == step}
    aria-label={@name}
    aria-disabled={not notes.can_play(step)}
    aria-describedby="ways-out-{step}"
    on.pointerdown={press(step, event)}
    on.click={if event.click_count == 0 { notes.play(step) } else { Speaker.wake() }}
  >
    <span class="name">{@name}</span>
    <span class="cap">{cap}</span>
    <span class="ways-out" id="ways-out-{step}">
      if @ways_out == 0 {
        "Trap!"
      } else {
        "{@ways_out}"
        <span class="unit">
          if @ways_out == 1 { " way out" } else { " ways out" }
        </span>
      }
    </span>
  </button>
}
