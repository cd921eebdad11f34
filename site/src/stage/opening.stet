// The buttons that give the partner its first note, and take that back.
import ../session/session

pub view OpeningButtons() {
  if session.proposed_opening is not none or session.can_drop_opening {
    <div class="opening">
      if session.proposed_opening is some(step) {
        <button
          class="small primary"
          disabled={not session.can_begin_on(step)}
          on.click={session.set_opening(step)}
        >
          "Begin here"
        </button>
      }
      if session.can_drop_opening {
        <button class="small drop" on.click={session.set_opening(none)}>"Let Contra choose"</button>
      }
    </div>
  }
}
