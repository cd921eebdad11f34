import icons { Icon }
import ../music/tunes { Tune }
import ../session

pub view TunesPanel() {
  <section class="panel">
    <h2>"Or just listen"</h2>
    <div class="tunes">
      for tune in Tune.all {
        <button class="small" on.click={session.perform(tune)}>
          <Icon name={icons.music}/>{tune.title}
        </button>
      }
    </div>
  </section>
}
