// The wall under the stairs shows the partner's reasoning. It has a row for each active rule and a
// column for each step in the partner's range, with a cross wherever the rule bars the step.
import ../music/beat { Beat }
import ../music/partner
import ../music/scale { PartnerStep, partner_steps }
import ../session/playhead
import ../session/session
import ./layout { Layout }

const top = layout.ground + 30
const row_height = 16
const labels_width = 136

fn row_middle(rank: Int) -> Int { top + rank * row_height + row_height / 2 }

pub view Wall(plan: Layout) {
  live labels_left = plan.left(partner_steps.size)

  <g class="wall">
    // The stairs are drawn on down behind the wall, and this keeps every press from them.
    <rect class="backing" y={top - 2} width={plan.width()} height={layout.height}/>
    <rect class="plaque" x={@labels_left} y={top - 26} width={plan.width()} height={layout.height}/>
    <text class="caption" x={@labels_left + 12} y={top - 8}>
      if session.ranked.is_empty() {
        "No rules: anything goes."
      } else {
        "Which rule bars which step?"
      }
    </text>
    for rank, rule in session.ranked key rule {
      y = row_middle(rank)
      <path class="course" d="M{plan.landing} {y}H{@labels_left + 6}"/>
      <text class="label" class.broken={playhead.is_broken(rule)} x={@labels_left + 12} y={y + 4}>
        {rule.title}
      </text>
    }
    if playhead.shown is some(beat) {
      <LegalCount
        x={(@labels_left + labels_width + plan.width()) / 2}
        count={partner.legal_replies(beat.turn, session.ranked).size}
      />
      for step in partner_steps { <Column plan={plan} beat={beat} step={step}/> }
    }
  </g>
}

view LegalCount(x: Int, count: Int) {
  <g class="count" class.broken={count == 0} transform="translate({x} {top + 50})">
    <text class="numeral">"{count}"</text>
    <text y="24">
      if count == 1 { "legal note" } else { "legal notes" }
    </text>
  </g>
}

view Column(plan: Layout, beat: Beat, step: PartnerStep) {
  live name = beat.turn.scale.note_name(step)

  <g
    class="column"
    class.legal={partner.is_legal(beat.turn, session.ranked, step)}
    class.chosen={step == beat.reply}
    role="button"
    tabindex="0"
    aria-label="Ask about {@name}"
    aria-pressed={playhead.asked == step}
    data-note={@name}
    data-tip="Hear {@name}, and ask about it"
    on.click={playhead.ask(step)}
    on.keydown.enter={playhead.ask(step)}
    on.keydown.space.prevent={playhead.ask(step)}
  >
    <rect
      x={plan.left(step) + 2}
      y={top - 2}
      width={plan.step_width - 4}
      height={layout.height - top - 2}
      rx="6"
    />
    for rank, rule in session.ranked key rule {
      if beat.turn.breaks(rule, step) {
        <path
          class="cross"
          data-rule={rule.name}
          d="M{plan.middle(step) - 4} {row_middle(rank) - 4}l8 8m0 -8l-8 8"
        />
      }
    }
  </g>
}
