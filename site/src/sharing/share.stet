// Sends a duet to a friend, and opens one that a friend has sent.
import browser
import icons { Icon }
import router
import widgets/toasts
import ../session
import ./address
import ./copier { Copier }
import ./link

pub view ShareButton() {
  <button
    class="small"
    disabled={session.beats.is_empty()}
    data-tip="Copy a link to this duet"
    on.click={await share()}
  >
    <Icon name={icons.link}/>"Share"
  </button>
}

fn share() {
  whole_link = "{window.origin}{address.without_link()}#{link.encode(session.song)}"
  if await Copier.write(whole_link) is :copied {
    toasts.show("A link to this duet has been copied.", kind: :success)
  } else {
    toasts.show("This browser wouldn’t copy the link. Here it is: {whole_link}", duration: 0s)
  }
}

task open_link {
  restart on router.fragment()

  if router.fragment().is_empty() { return }
  song = link.decode(router.fragment()) else {
    toasts.show("That link is damaged, so its duet couldn’t be opened.", kind: :error)
    return
  }

  session.open(song)

  // A browser won't make a sound until something has been pressed.
  if await toasts.show_with_button("Someone has sent you a duet.", "Listen") { session.play_back() }
}
