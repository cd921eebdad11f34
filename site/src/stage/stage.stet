// The staircase, with the two doorkeepers on it.
import ../music/scale { Step, middle_c }
import ../session
import ./bubble { Bubble }
import ./layout { Layout }

const plan = layout.roomy

pub view Stage() {
  live player: Step = session.shown?.turn.player else middle_c
  live partner: Step = session.shown?.reply else 3

  <section class="stage" aria-label="The staircase">
    <Bubble/>
    <svg viewBox="0 0 {plan.width()} {layout.height}">
      <Landings/>
      for step in 0..20 {
        <Stair step={step} has_player={step == @player} has_partner={step == @partner}/>
      }
    </svg>
  </section>
}

view Landings() {
  live top = layout.tread(session.song.scale, 19)
  live bottom = layout.tread(session.song.scale, 0)

  <rect class="stone" y={@bottom} width={plan.landing} height={layout.height}/>
  <rect
    class="stone"
    x={plan.width() - plan.landing}
    y={@top}
    width={plan.landing}
    height={layout.height}
  />
}

view Stair(step: Step, has_player: Bool, has_partner: Bool) {
  live scale = session.song.scale

  <g
    class="stair"
    class.has-player={has_player}
    class.has-partner={has_partner}
    style.transform="translate({plan.left(step)}px, {layout.tread(@scale, step)}px)"
  >
    <rect class="stone" width={plan.step_width} height={layout.height}/>
    <rect class="tread" width={plan.step_width} height="4" rx="1"/>
    <text x={plan.step_width / 2} y="20">{@scale.note_name(step)}</text>
  </g>
}
