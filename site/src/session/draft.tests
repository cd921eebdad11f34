import ../music/rhythm { Note }
import ../music/scale { middle_c }

fn song_of(notes: Size) -> Song { Song { melody: List.filled(notes, Note { step: middle_c }) } }

test "after any number of Undos, as many Redos give back the song" (songs: List<Song>, undos: u8) {
  var draft = Draft(Song {})
  for song in songs { draft.change(song) }
  for _ in 0..undos { _ = draft.undo() }
  for _ in 0..undos { draft.redo() }
  expect draft.song() == (songs.last() else Song {}) and not draft.can_redo()
}

test "Undo remembers a thousand steps, and Redo retraces them all" {
  var draft = Draft(Song {})
  for notes in 1..=1003 { draft.change(song_of(notes)) }
  for _ in 0..1000 { expect draft.undo() }
  expect draft.song() == song_of(3) and not draft.can_undo()
  for _ in 0..1000 { draft.redo() }
  expect draft.song() == song_of(1003) and not draft.can_redo()
}
