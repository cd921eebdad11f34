// Keeps the player's song in the browser, written as a link is. Each tab has its own copy, so that
// two can't overwrite each other, and a new tab starts from the one that was changed last.
import widgets/toasts
import ../music/duet { Song }
import ../sharing/link

const key = "song"

var has_failed = false

// The song that this tab starts with, which from now on is its own.
pub fn recall() -> Song {
  text = Storage.get(:tab, key) else Storage.get(:local, key) else return Song {}

  // If there's no room, `keep` will say so at the first change.
  _ = Storage.set(:tab, key, text)
  link.decode(text) else Song {}
}

pub fn keep(song: Song) {
  text = link.encode(song)
  (is_in_tab, is_in_browser) = (Storage.set(:tab, key, text), Storage.set(:local, key, text))
  had_failed = replace(edit @has_failed, not (is_in_tab and is_in_browser))
  if @has_failed and not had_failed {
    toasts.show("This browser won’t keep your duet. Share copies a link to it.", kind: :warning)
  }
}
