// The staircase, with the two doorkeepers on it.
import browser
import ../music/partner
import ../music/scale { PlayerStep, Step, middle_c }
import ../puzzles/attempt
import ../session/notes
import ../session/playhead
import ../session/session
import ../viewport
import ./bubble { Bubble }
import ./keepers { Cantus, Contra, Keeper }
import ./layout { Layout }
import ./scenery { Door, Sky }
import ./wall { Wall }

live plan = Layout.for_window(viewport.width)

// Scrolls as little as it takes. If the stage is taller than the window, the speech comes first.
// Window.scroll_into_view would do nothing for a button that its own press removes.
pub fn bring_into_sight() {
  for selector in [".stage", ".bubble"] {
    document.query_selector(selector)?.scroll_into_view(block: :nearest)
  }
}

pub view Stage() {
  live player_step: Step = playhead.shown?.turn.player else middle_c
  live partner_step: Step = playhead.shown?.reply else partner.home

  <section class="stage" class.cramped={@plan.is_cramped()} aria-label="The staircase">
    <Bubble speaker_percent={100 * @plan.middle(@partner_step) / @plan.width()}/>
    <svg viewBox="0 0 {@plan.width()} {layout.height}">
      <Sky width={@plan.width()}/>
      <Landings/>
      for step in 0..20 {
        <Stair step={step} has_player={step == @player_step} has_partner={step == @partner_step}/>
      }
      <Wall plan={@plan}/>
      <Keepers player_step={@player_step} partner_step={@partner_step}/>
    </svg>
  </section>
}

// Each one faces the way that it has just moved, and otherwise they stand back to back.
view Keepers(player_step: Step, partner_step: Step) {
  live scale = session.song.scale
  live player_climb = playhead.shown.map(beat => beat.turn.player_climb()) else 0
  live partner_climb = playhead.shown.map(beat => beat.stance().partner_climb) else 0

  // When they share a step, they have to shuffle apart.
  live elbow_room = if player_step == partner_step { 13 } else { 0 }

  <Keeper
    id="partner"
    x={@plan.middle(partner_step) - @elbow_room}
    y={layout.tread(@scale, partner_step)}
    faces_left={@partner_climb <= 0}
    cue={playhead.cue}
  >
    <Contra is_cornered={playhead.shown?.is_cornered() else false}/>
  </Keeper>
  <Keeper
    id="player"
    x={@plan.middle(player_step) + @elbow_room}
    y={layout.tread(@scale, player_step)}
    faces_left={@player_climb < 0}
    cue={playhead.cue}
  >
    <Cantus/>
  </Keeper>
}

// They run on past the drawing, since a short window makes it narrower than its frame.
view Landings() {
  live top = layout.tread(session.song.scale, 19)
  live bottom = layout.tread(session.song.scale, 0)

  <Door class="partner-door" x={@plan.landing / 2} y={@bottom} is_open={attempt.is_solved}/>
  <Door class="player-door" x={@plan.width() - @plan.landing / 2} y={@top}/>
  <rect
    class="stone"
    x={-@plan.width()}
    y={@bottom}
    width={@plan.width() + @plan.landing + 1}
    height={layout.height}
  />
  <rect
    class="stone"
    x={@plan.width() - @plan.landing}
    y={@top}
    width={@plan.width()}
    height={layout.height}
  />
}

// Clicking a step is only a shortcut, since the keys under the stage play the same notes.
view Stair(step: Step, has_player: Bool, has_partner: Bool) {
  live scale = session.song.scale

  <g
    class="stair"
    role="presentation"
    class.has-player={has_player}
    class.has-partner={has_partner}
    class.playable={PlayerStep.of(step) is some(note) and notes.can_play(note)}
    on.click={if PlayerStep.of(step) is some(note) { notes.play(note) }}
    style.transform="translate({@plan.left(step)}px, {layout.tread(@scale, step)}px)"
  >
    <rect class="stone" width={@plan.step_width + 1} height={layout.height}/>
    <rect class="tread" width={@plan.step_width} height="4" rx="1"/>
    <text x={@plan.step_width / 2} y="20">{@scale.note_name(step)}</text>
  </g>
}
