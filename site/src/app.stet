import icons { Icon }
import widgets/shortcuts { Command }
import widgets/tabs { Tabs }
import widgets/toasts
import widgets/tooltips
import ./controls/keys { Keys }
import ./controls/rules_panel { RulesPanel }
import ./controls/tunes_panel { TunesPanel }
import ./puzzles/panel { PuzzlePanel }
import ./puzzles/progress
import ./score/score { Score }
import ./session
import ./sound/speaker { Speaker, WebSpeaker }
import ./stage/stage { Stage }

with Speaker = WebSpeaker {}

type Action = step_up | step_down | earlier | later | play_back | undo | clear | mute

const commands: List<Command<Action>> = [
  Command { id: :step_up, label: "Step up", keys: "up" },
  Command { id: :step_down, label: "Step down", keys: "down" },
  Command { id: :earlier, label: "Look back a beat", keys: "left" },
  Command { id: :later, label: "Look forward a beat", keys: "right" },
  Command { id: :play_back, label: "Play the duet back, or stop", keys: "p" },
  Command { id: :undo, label: "Undo", keys: "backspace" },
  Command { id: :clear, label: "Clear", keys: "n" },
  Command { id: :mute, label: "Turn the sound off or on", keys: "m" },
]

fn run(chosen: Action) {
  match chosen {
    :step_up => session.climb(1)
    :step_down => session.climb(-1)
    :earlier => session.review(session.position - 1)
    :later => session.review(session.position + 1)
    :play_back => session.toggle_playback()
    :undo => session.undo()
    :clear => session.clear()
    :mute => session.toggle_mute()
  }
}

table Mode | title: Str {
  free     | "Free play"
  puzzles  | "Corner Contra"
}

live mode = if session.puzzle is none { Mode.free } else { Mode.puzzles }

fn switch_to(chosen: Mode) {
  if chosen == @mode { return }
  match chosen {
    :free => session.play_freely()
    :puzzles => session.start_puzzle(progress.first_unsolved() else :cellar)
  }
}

view Page() {
  var listener = shortcuts.Listener()

  <div
    class="page dark"
    on.keydown={
      if @listener.press(event, commands) is some(chosen) {
        run(chosen)
      } else {
        keys.play_key(event)
      }
    }
  >
    <header>
      <h1>"The " <em>"Contrary"</em> " Duet"</h1>
      <Tabs
        id="modes"
        aria-label="Ways to play"
        items={Mode.all}
        selected={@mode}
        on.select={switch_to(value)}
      >
        view label(tab) { {tab.title} }
      </Tabs>
      <div class="row end">
        <button class="ghost" on.click={session.toggle_mute()}>
          <Icon name={if session.is_muted { icons.volume_x } else { icons.volume_2 }}/>
          if session.is_muted { "Unmute" } else { "Mute" }
        </button>
      </div>
    </header>
    <main>
      <div class="instrument">
        <Stage/>
        <Keys/>
        <Score/>
      </div>
      <aside>
        <tabs.Panel id="modes" class="side">
          if session.puzzle is some(current) {
            <PuzzlePanel current={current}/>
          } else {
            <RulesPanel/>
            <TunesPanel/>
          }
        </tabs.Panel>
      </aside>
    </main>
    <toasts.ToastList/>
    <tooltips.Tooltips/>
  </div>
}
