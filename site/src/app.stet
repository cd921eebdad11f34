import icons { Icon }
import widgets/tabs { Tabs }
import widgets/toasts
import widgets/tooltips
import ./controls/commands
import ./controls/fleeting
import ./controls/help { Help }
import ./controls/keys { Keys }
import ./controls/rules_panel { RulesPanel }
import ./controls/tunes_panel { TunesPanel }
import ./puzzles/attempt
import ./puzzles/panel { PuzzlePanel, Victory }
import ./score/score { Score }
import ./session/session
import ./sharing/copier { Copier, WebCopier }
import ./sound/chords
import ./sound/speaker { Speaker, WebSpeaker }
import ./stage/stage { Stage }

with Speaker = WebSpeaker {}, Copier = WebCopier {}

table Mode | title: Str {
  free     | "Free play"
  puzzles  | "Corner Contra"
}

live mode = if session.puzzle is none { Mode.free } else { Mode.puzzles }

fn switch_to(chosen: Mode) {
  if chosen == @mode { return }
  match chosen {
    :free => attempt.play_freely()
    :puzzles => attempt.resume()
  }
}

view Page() {
  <div class="page dark" on.keydown={commands.press(event)}>
    <header>
      <h1>"The " <em>"Contrary"</em> " Duet"</h1>
      <Tabs
        id="modes"
        class="modes"
        aria-label="Ways to play"
        items={Mode.all}
        selected={@mode}
        on.select={switch_to(value)}
      >
        view label(tab) { {tab.title} }
      </Tabs>
      <div class="row end tools">
        <button class="ghost" on.click={chords.toggle_mute()}>
          <Icon name={if chords.is_muted { icons.volume_x } else { icons.volume_2 }}/>
          if chords.is_muted { "Unmute" } else { "Mute" }
        </button>
        <button class="ghost" on.click={commands.set_help(true)}>
          <Icon name={icons.circle_question_mark}/>"Help"
        </button>
      </div>
    </header>
    <main>
      <div class="instrument">
        <Stage/>
        <Keys/>
        if attempt.is_solved and session.puzzle is some(solved) { <Victory solved={solved}/> }
        <Score/>
      </div>
      <aside>
        <tabs.Panel id="modes" class="side">
          if session.puzzle is some(current) {
            <PuzzlePanel current={current}/>
          } else {
            <RulesPanel/>
            <TunesPanel/>
          }
        </tabs.Panel>
      </aside>
    </main>
    if commands.shows_help { <Help on.close={commands.set_help(false)}/> }
    <toasts.ToastList/>
    <tooltips.Tooltips/>
  </div>
}
