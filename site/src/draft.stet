// A song that's being worked on. Other files can only read the song, so none of them can change it
// in a way that Undo doesn't take back.
import extra/undo { History }
import ./music/duet { Song }

// Past this many changes, Undo forgets the oldest.
const steps_remembered = 1000

pub type Draft { pub readonly song: Song, history: History<Song> }

pub fn Draft.new(take song: Song) -> Draft {
  Draft { song, history: History<Song>.new(max_steps: steps_remembered) }
}

// Returns false if that leaves the song as it was, which isn't a step for Undo, and doesn't end
// what could be redone.
pub fn Draft.change(edit self, take changed: Song) -> ignorable Bool {
  if changed == @song { return false }
  @history.record(replace(edit @song, changed))
  true
}

pub fn Draft.can_undo(self) -> Bool { @history.can_undo() }

// Returns false if there's nothing to take back.
pub fn Draft.undo(edit self) -> Bool {
  claim result == old @can_undo()

  // Redo gives back the history as well as the song, so a run of Redos retraces a run of Undos.
  claim if result { @can_redo() and identical(redone(self), old self) }
  claim if not result { identical(self, old self) }

  @history.undo(edit @song)
}

pub fn Draft.can_redo(self) -> Bool { @history.can_redo() }

// Puts back what the last Undo took, if nothing has changed since.
pub fn Draft.redo(edit self) { @history.redo(edit @song) }

spec fn redone(draft: Draft) -> Draft {
  var later = draft
  later.redo()
  later
}
