// The duet so far, written out, with the buttons that work on it.
import icons { Icon }
import ../music/duet { Beat }
import ../music/speech
import ../session
import ../sharing/share { ShareButton }
import ./staff { BeatOnStaff, BlankStaff, Clefs }

pub view Score() {
  <section class="panel" aria-label="The score">
    <header>
      <div class="row">
        <button
          class="small primary playback"
          disabled={session.beats.is_empty()}
          data-tip="Hear the whole duet"
          data-tip-keys="P"
          on.click={session.toggle_playback()}
        >
          if session.play_back.running {
            <Icon name={icons.square}/>"Stop"
          } else {
            <Icon name={icons.play}/>"Play back"
          }
        </button>
        <button
          class="small"
          disabled={not session.can_undo}
          data-tip="Take back the last change"
          data-tip-keys="Backspace"
          on.click={session.undo()}
        >
          <Icon name={icons.undo_2}/>"Undo"
        </button>
        <button
          class="small"
          disabled={not session.can_clear}
          data-tip="Start a new melody"
          data-tip-keys="N"
          on.click={session.clear()}
        >
          <Icon name={icons.eraser}/>"Clear"
        </button>
        <ShareButton/>
      </div>
      <p class="note tally">{tally(session.beats)}</p>
    </header>
    <Sheet/>
  </section>
}

fn tally(beats: [Beat]) -> Text {
  if beats.is_empty() { return "Your duet will be written here." }
  opposite = beats.count(beat => beat.turn.motion(beat.reply) == :opposite)
  corners = beats.count(beat => beat.is_cornered())
  "{beats.size.with_noun("note", "notes")} · {opposite} in opposite motion · {corners.with_noun("corner", "corners")}"
}

// The sheet scrolls to leave this many beats before the shown one, which fits even on a phone.
const beats_of_lead = 5

view Sheet() {
  // A beat that's just been clicked is already in sight, and shouldn't slide away from the pointer.
  var clicked: Int? = none

  task follow_the_music {
    restart on session.position

    if @clicked.take() == session.position { return }
    await next_draw()
    Window.scroll("beats", max(0, session.position - beats_of_lead) * staff.beat_width, 0)
  }

  <div class="sheet">
    <Clefs/>
    <div id="beats" class="beats">
      for position, beat in session.beats key position {
        <button
          class="plain beat"
          tabindex="-1"
          aria-label={describe(position, beat)}
          aria-current={position == session.position}
          on.click={
            @clicked = position
            session.review(position)
          }
        >
          <BeatOnStaff beat={beat}/>
        </button>
      }
      <div class="blank"><BlankStaff/></div>
    </div>
  </div>
}

fn describe(position: Int, beat: Beat) -> Text {
  scale = beat.turn.scale
  notes =
    "Beat {position + 1}: {scale.note_name(beat.turn.player)} over {scale.note_name(beat.reply)}"
  if beat.is_cornered() { "{notes}, breaking {speech.quote_rules(beat.broken)}" } else { notes }
}
