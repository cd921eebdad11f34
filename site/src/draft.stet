// A song that's being worked on. Other files can only read the song, so none of them can change it
// in a way that Undo doesn't take back.
import extra/undo { History }
import ./music/duet { Song }

pub type Draft { pub readonly song: Song, history: History<Song> }

pub fn Draft.new(take song: Song) -> Draft { Draft { song, history: History<Song>.new() } }

// Returns false if that leaves the song as it was, which isn't a step for Undo.
pub fn Draft.change(edit self, take changed: Song) -> ignorable Bool {
  if changed == @song { return false }
  @history.record(replace(edit @song, changed))
  true
}

pub fn Draft.can_undo(self) -> Bool { @history.can_undo() }

// Returns false if there's nothing to take back.
pub fn Draft.undo(edit self) -> Bool { @history.undo(edit @song) }
