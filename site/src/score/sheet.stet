// The staff, which scrolls sideways to follow the music.
import ../music/beat { Beat }
import ../music/scale { PartnerStep }
import ../music/speech
import ../session/playhead
import ../session/session
import ../viewport
import ./staff { BeatOnStaff, BlankStaff, Clefs, DoubleBar, beat_width }

// The sheet scrolls to leave this many beats before the shown one, which is fewer on a small phone.
live beats_of_lead = min(5, viewport.width / 2 / beat_width)

// Only the beats this near to the left edge are drawn, so that a long duet doesn't slow the keys.
// It's more than the widest sheet shows.
const drawn_reach = 40

pub view Sheet() {
  // A beat that's just been clicked is already in sight, and shouldn't slide away from the pointer.
  var clicked: Int? = none

  var leftmost = 0
  live first = (@leftmost - drawn_reach).clamp(0, session.beats.size)
  live end = min(@leftmost + drawn_reach, session.beats.size)

  task follow_the_music {
    restart on playhead.position

    if @clicked.take() != playhead.position { await scroll_to_shown_beat() }
  }

  task follow_the_window {
    restart on viewport.width

    await scroll_to_shown_beat()
  }

  fn scroll_to_shown_beat() {
    target = max(0, playhead.position - @beats_of_lead)
    @leftmost = target
    await next_draw()
    Window.scroll("beats", target * beat_width, 0)
  }

  <div class="sheet">
    <Clefs/>
    <div
      id="beats"
      class="beats"
      on.scroll={@leftmost = event.left.to_int_clamped(0, 1_000_000_000) / beat_width}
    >
      <div class="undrawn" style.width="{@first * beat_width}px"></div>
      for position in @first..@end {
        beat = session.beats.get(position) else continue
        improvised = session.replaced_reply(position)
        <button
          class="plain beat"
          tabindex="-1"
          aria-label={describe(position, beat, improvised)}
          aria-current={position == playhead.position}
          on.click={
            @clicked = position
            playhead.review(position)
          }
        >
          <BeatOnStaff beat={beat} improvised={improvised}/>
        </button>
      }
      <div class="undrawn" style.width="{(session.beats.size - @end) * beat_width}px"></div>
      <div class="blank">
        if session.song.is_finished { <DoubleBar/> } else { <BlankStaff/> }
      </div>
    </div>
  </div>
}

fn describe(position: Int, beat: Beat, improvised: PartnerStep?) -> Text {
  (scale, player) = (beat.turn.scale, beat.turn.player)
  place = if player == beat.reply { "with" } else if player > beat.reply { "over" } else { "under" }
  var words = "Beat {position + 1}: {scale.note_name(player)} {place} {scale.note_name(beat.reply)}"
  if beat.is_cornered() { words.add(", breaking {speech.quote_rules(beat.broken)}") }
  if improvised is some(step) { words.add(", improvised {scale.note_name(step)}") }
  words
}
