import widgets/shortcuts { Command }
import ./controls/keys { Keys }
import ./session
import ./stage/stage { Stage }

type Action = step_up | step_down

const commands: List<Command<Action>> = [
  Command { id: :step_up, label: "Step up", keys: "up" },
  Command { id: :step_down, label: "Step down", keys: "down" },
]

fn run(chosen: Action) {
  match chosen {
    :step_up => session.climb(1)
    :step_down => session.climb(-1)
  }
}

view Page() {
  var listener = shortcuts.Listener()

  <div
    class="page dark"
    on.keydown={
      if @listener.press(event, commands) is some(chosen) {
        run(chosen)
      } else {
        keys.play_key(event)
      }
    }
  >
    <header>
      <h1>"The " <em>"Contrary"</em> " Duet"</h1>
    </header>
    <main>
      <div class="instrument">
        <Stage/>
        <Keys/>
      </div>
    </main>
  </div>
}
