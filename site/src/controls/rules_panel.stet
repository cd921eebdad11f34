// The panel for switching and ranking the rules, and for choosing the scale.
import extra/sortable { Sortable }
import ../music/rulebook { Rulebook }
import ../music/rules { Rule }
import ../music/scale { Scale }
import ../session/changes
import ../session/playhead
import ../session/session

pub view RulesPanel() {
  <section class="panel">
    <header>
      <h2>"Contra’s rules"</h2>
      <button
        class="ghost small"
        disabled={session.song.rulebook == Rulebook()}
        on.click={changes.reset_rules()}
      >
        "Reset"
      </button>
    </header>
    <p class="note">"When Contra is cornered, the lowest gives way first. Drag to rank them."</p>
    <Sortable
      class="rules"
      items={session.song.rulebook.ranking}
      id={rule => rule}
      name={rule => rule.title}
      label="Rules, from the highest down"
      on.move={changes.move_rule(value.id, value.to.index)}
    >
      view row(rule) { <RuleSwitch rule={rule}/> }
    </Sortable>
  </section>
  <section class="panel">
    <h2>"Scale"</h2>
    <div class="segmented scales" role="group" aria-label="Scale">
      for scale in Scale.all {
        <button
          class="small"
          aria-pressed={scale == session.song.scale}
          on.click={changes.set_scale(scale)}
        >
          {scale.title}
        </button>
      }
    </div>
  </section>
}

view RuleSwitch(rule: Rule) {
  live is_on = session.song.rulebook.is_on(rule)

  <div class="rule" class.off={not @is_on} class.broken={playhead.is_broken(rule)}>
    <div>
      <strong>{rule.title}</strong>
      <small>{rule.summary}</small>
    </div>
    <input
      type="checkbox"
      role="switch"
      aria-label={rule.title}
      checked={@is_on}
      on.change={changes.switch_rule(rule, checked)}
    />
  </div>
}
