import widgets/dialog { Dialog }
import widgets/shortcuts
import ./commands

pub view Help(on.close) {
  <Dialog class="help" aria-label="How to play" on.close={on.close()}>
    <h2>"How to play"</h2>
    <p>"Two doorkeepers, one staircase, and no agreement about which way to go."</p>
    <p>
      "You’re the doorkeeper in gold. Play your notes on the keyboard’s home row, or press the keys on the screen. Contra, in green, answers each one by the rules of counterpoint, the old craft of fitting two independent melodies together."
    </p>
    <p>
      "The wall under the stairs shows Contra’s reasoning. A cross means that a rule bars that step, and an outlined step is legal. Press any of them to hear it, and to ask why it wasn’t chosen. At the first beat, Begin here has Contra open on that note, if it’s legal."
    </p>
    <p>
      "Each key says how many ways out it would leave. Leave none, and Contra is cornered, and has to break the lowest rule that will do. When your melody is done, Finish has Contra sing it again with hindsight."
    </p>
    <p>
      "The numbers under the score are the intervals between you, less any octaves: 3 and 6 are warm, and 5 and 8 are bare."
    </p>
    <shortcuts.Sheet class="shortcuts" commands={commands.all}/>
    <footer><button class="primary" on.click={on.close()}>"Got it"</button></footer>
  </Dialog>
}
