// What the computer's keyboard does, apart from playing notes.
import widgets/shortcuts { Command }
import ../session/changes
import ../session/notes
import ../session/playhead
import ../sound/chords
import ./keys

pub type Action =
  | step_up
  | step_down
  | earlier
  | later
  | play_back
  | finish
  | undo
  | redo
  | clear
  | mute
  | help

pub const all: List<Command<Action>> = [
  Command { id: :step_up, label: "Step up", keys: "up" },
  Command { id: :step_down, label: "Step down", keys: "down" },
  Command { id: :earlier, label: "Look back a beat", keys: "left" },
  Command { id: :later, label: "Look forward a beat", keys: "right" },
  Command { id: :play_back, label: "Play the duet back, or stop", keys: "p" },
  Command { id: :finish, label: "Turn Finish on or off", keys: "e" },
  Command { id: :undo, label: "Undo", keys: "backspace" },
  Command { id: :redo, label: "Redo", keys: "shift+backspace" },
  Command { id: :clear, label: "Clear", keys: "n" },
  Command { id: :mute, label: "Turn the sound off or on", keys: "m" },
  Command { id: :help, label: "Show this help", keys: "?" },
]

var listener = shortcuts.Listener()
pub var shows_help = false

pub fn set_help(is_shown: Bool) { @shows_help = is_shown }

// Notes come first. On some layouts the home row has a letter such as M or N, which would otherwise
// run a command in the middle of a melody.
pub fn press(event: KeyEvent) {
  if keys.play_key(event) { return }
  chosen = @listener.press(event, all) else return

  // A held key would flick Finish on and off, and fill Undo with that.
  if not (chosen == :finish and event.repeat) { run(chosen) }
}

fn run(chosen: Action) {
  match chosen {
    :step_up => notes.climb(1)
    :step_down => notes.climb(-1)
    :earlier => playhead.review(playhead.position - 1)
    :later => playhead.review(playhead.position + 1)
    :play_back => playhead.toggle_playback()
    :finish => changes.toggle_finish()
    :undo => changes.undo()
    :redo => changes.redo()
    :clear => changes.clear()
    :mute => chords.toggle_mute()
    :help => @shows_help = true
  }
}
