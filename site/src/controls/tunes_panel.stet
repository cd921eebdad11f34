import icons { Icon }
import ../music/tunes { Tune }
import ../session/changes
import ../stage/stage

// On a small screen, this panel is a long way below the stairs.
fn perform(tune: Tune) {
  changes.perform(tune)
  stage.bring_into_sight()
}

pub view TunesPanel() {
  <section class="panel">
    <h2>"Or just listen"</h2>
    <div class="tunes" data-fleeting="">
      for tune in Tune.all {
        <button class="small" on.click={perform(tune)}>
          <Icon name={icons.music}/>{tune.title}
        </button>
      }
    </div>
  </section>
}
