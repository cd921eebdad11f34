// The buttons that give the partner its first note, and take that back.
import ../music/partner
import ../music/scale { PartnerStep }
import ../session/changes
import ../session/playhead
import ../session/session

live can_change = session.puzzle is none and playhead.position == 0
live can_drop = @can_change and session.song.opening is not none

// The note that Begin here is offered for.
live proposed = if @can_change and playhead.asked != playhead.shown?.reply {
  playhead.asked
} else {
  none
}

fn can_begin_on(step: PartnerStep) -> Bool {
  session.beats.first() is some(beat) and partner.is_legal(beat.turn, session.ranked, step)
}

pub view OpeningButtons() {
  if @proposed is not none or @can_drop {
    <div class="opening">
      if @proposed is some(step) {
        <button
          class="small primary"
          disabled={not can_begin_on(step)}
          on.click={changes.set_opening(step)}
        >
          "Begin here"
        </button>
      }
      if @can_drop {
        <button class="small drop" on.click={changes.set_opening(none)}>"Let Contra choose"</button>
      }
    </div>
  }
}
