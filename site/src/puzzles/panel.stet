// The puzzle in hand, and the list of them all.
import browser
import icons { Icon }
import ../music/speech
import ../session/changes
import ../session/playhead
import ../stage/stage
import ./attempt
import ./hint
import ./progress
import ./puzzle { Puzzle, clue }

fn begin(chosen: Puzzle) {
  attempt.start(chosen)
  stage.bring_into_sight()
}

// A hint follows on from the last beat, so the stage has to show that one.
fn give_hint() {
  playhead.go_to_end()
  hint.show()
}

pub view PuzzlePanel(current: Puzzle) {
  <section class="panel">
    <h2>{current.title}</h2>
    <p class="goal">
      "Make Contra break "
      <strong>{speech.quote_rules(current.goal)}</strong> if current.goal.size > 1 {
        " with one note."
      } else {
        "."
      }
    </p>
    <p class="note">"{current.gait.instruction} {clue(current)}"</p>
    <header>
      <p class="count">
        "{attempt.notes_played.with_noun("note", "notes")} played · par {current.par}"
      </p>
      <button class="small" disabled={attempt.is_solved} on.click={give_hint()}>
        <Icon name={icons.lightbulb}/>"Hint"
      </button>
    </header>
    <p class="hint" role="status">
      if hint.trap is some(trap) and trap.first() is some(step) {
        "Play {current.scale.note_name(step)}. The trap is {trap.size.with_noun("note", "notes")} away."
      }
    </p>
  </section>
  <section class="panel">
    <header>
      <h2>"Puzzles"</h2>
      <p class="note solved-count">
        "{Puzzle.all.count(each_one => progress.best(each_one) is not none)} of {Puzzle.all.size} solved"
      </p>
    </header>
    <ol>
      for listed in Puzzle.all {
        <li><Choice choice={listed} is_current={listed == current}/></li>
      }
    </ol>
  </section>
}

view Choice(choice: Puzzle, is_current: Bool) {
  <button class="plain choice" aria-current={is_current} on.click={begin(choice)}>
    match progress.best(choice) {
      none => {
        <Icon name={icons.door_closed}/>
        <span>{choice.title}</span>
      }
      some(notes) => {
        <Icon class="won" name={if notes <= choice.par { icons.star } else { icons.door_open }}/>
        <span>{choice.title}</span>
        <small>
          if notes <= choice.par { "in par" } else { "in {notes}" }
        </small>
      }
    }
  </button>
}

// `autofocus` would scroll the page, while a finger is still on the key that won.
fn focus_in_place(button: HTMLElement) { button.focus(prevent_scroll: true) }

pub view Victory(solved: Puzzle) {
  <div class="victory" role="status" data-fleeting="">
    <p>
      <strong>"Solved in {attempt.notes_played} notes. "</strong>
      if attempt.notes_played <= solved.par {
        "Nobody could do better."
      } else {
        "It can be done in {solved.par}."
      }
    </p>
    <div class="row">
      <button class="small" on.click={changes.clear()}>"Try again"</button>
      if (solved.next() else progress.first_unsolved()) is some(next) {
        <button class="small primary" on.mount={focus_in_place(element)} on.click={begin(next)}>
          "Next puzzle"
        </button>
      } else {
        <button
          class="small primary"
          on.mount={focus_in_place(element)}
          on.click={attempt.play_freely()}
        >
          "All done! Play freely"
        </button>
      }
    </div>
  </div>
}
