// Sends a duet to a friend, and opens one that a friend has sent.
import browser
import icons { Icon }
import router
import widgets/dialog { Dialog }
import widgets/toasts
import ../session/changes
import ../session/playhead
import ../session/session
import ./address
import ./copier { Copier }
import ./link

// A link that the browser wouldn't copy, which the player has to copy by hand.
var uncopied: Text? = none

pub view ShareButton() {
  <button
    class="small"
    disabled={session.beats.is_empty()}
    data-tip="Copy a link to this duet"
    on.click={await share()}
  >
    <Icon name={icons.link}/>"Share"
  </button>
  if @uncopied is some(whole_link) {
    <Dialog aria-label="Share" on.close={@uncopied = none}>
      <p>"This browser wouldn’t copy the link, so here it is."</p>
      <input
        aria-label="Link to this duet"
        readonly
        autofocus
        value={whole_link}
        on.mount={element.select()}
      />
      <footer><button class="primary" on.click={@uncopied = none}>"Done"</button></footer>
    </Dialog>
  }
}

fn share() {
  whole_link = "{window.origin}{address.without_link()}#{link.encode(session.song)}"
  if await Copier.write(whole_link) is :copied {
    toasts.show("A link to this duet has been copied.", kind: :success)
  } else {
    @uncopied = whole_link
  }
}

task open_link {
  restart on router.fragment()

  if router.fragment().is_empty() { return }
  song = link.decode_shared(router.fragment()) else {
    toasts.show("That link is damaged, so its duet couldn’t be opened.", kind: :error)
    return
  }

  changes.open(song)

  // A browser won't make a sound until something has been pressed.
  if await toasts.show_with_button("Someone has sent you a duet.", "Listen") {
    playhead.play_back()
  }
}
