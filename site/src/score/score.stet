// The duet so far, written out, with the buttons that work on it.
import icons { Icon }
import ../music/beat { Beat }
import ../session/changes
import ../session/playhead
import ../session/session
import ../sharing/share { ShareButton }
import ./sheet { Sheet }

pub view Score() {
  <section class="panel" aria-label="The score">
    <header>
      <div class="row">
        <button
          class="small primary playback"
          disabled={session.beats.is_empty()}
          data-tip="Hear the whole duet"
          data-tip-keys="P"
          on.click={playhead.toggle_playback()}
        >
          if playhead.play_back.running {
            <Icon name={icons.square}/>"Stop"
          } else {
            <Icon name={icons.play}/>"Play back"
          }
        </button>
        <button
          class="small finish"
          disabled={not changes.can_finish}
          aria-pressed={session.song.is_finished}
          data-tip="Have Contra sing it with hindsight"
          data-tip-keys="E"
          on.click={changes.toggle_finish()}
        >
          <Icon name={icons.flag}/>"Finish"
        </button>
        <button
          class="small"
          disabled={not session.can_undo}
          data-tip="Take back the last change"
          data-tip-keys="Backspace"
          on.click={changes.undo()}
        >
          <Icon name={icons.undo_2}/>"Undo"
        </button>
        <button
          class="small"
          disabled={not session.can_redo}
          data-tip="Put back what Undo took"
          data-tip-keys="Shift+Backspace"
          on.click={changes.redo()}
        >
          <Icon name={icons.redo_2}/>"Redo"
        </button>
        <button
          class="small"
          disabled={not changes.can_clear}
          data-tip="Start a new melody"
          data-tip-keys="N"
          on.click={changes.clear()}
        >
          <Icon name={icons.eraser}/>"Clear"
        </button>
        <ShareButton/>
      </div>
      <p class="note tally">{tally(session.beats)}</p>
    </header>
    <Sheet/>
  </section>
}

fn tally(beats: [Beat]) -> Text {
  if beats.is_empty() { return "Your duet will be written here." }
  opposite = beats.count(beat => beat.turn.motion(beat.reply) == :opposite)
  corners = beats.count(beat => beat.is_cornered())
  counts = "{beats.size.with_noun("note", "notes")} · {opposite} in opposite motion · {corners.with_noun("corner", "corners")}"
  if not session.song.is_finished { return counts }
  changed = List.filled_by(beats.size, session.replaced_reply).count(reply => reply is not none)
  "{counts} · {changed} changed"
}
