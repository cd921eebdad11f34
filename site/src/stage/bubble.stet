// The partner's speech bubble.
import ../music/speech
import ../puzzles/attempt
import ../session/playhead
import ../session/session
import ./opening { OpeningButtons }

// Its tail points toward the partner, which is `speaker_percent` of the way across the stage.
pub view Bubble(speaker_percent: Int) {
  <div class="room">
    // It takes the focus from a button that goes away when it's pressed.
    <div
      class="bubble"
      class.cornered={playhead.shown?.is_cornered() else false}
      role="status"
      tabindex="-1"
    >
      <span class="tail" style.--speaker="{speaker_percent}cqw"></span>
      if session.puzzle is some(puzzle) and attempt.notes_played == 0 and playhead.asked is none {
        <p class="headline">"Make me break {speech.quote_rules(puzzle.goal)}? Never."</p>
        <p class="reason">"Your first note has been played for you. {puzzle.gait.instruction}"</p>
      } else if playhead.shown is some(beat) {
        step = playhead.asked else beat.reply
        said = speech.discuss(beat, session.ranked, step)
        <p class="headline">{said.headline}</p>
        <p class="reason">{said.reason}</p>
        <p class="measure">{speech.measure(beat.turn, step)}</p>
        <OpeningButtons/>
      } else {
        <p class="headline">"I’m Contra, and I disagree."</p>
        <p class="reason">
          "Play a melody on the keys below. Whichever way you go, I’ll go the other if I can, and I’ll never break a rule. Not unless you corner me."
        </p>
      }
    </div>
  </div>
}
