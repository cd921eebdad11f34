// A song that's being worked on. Other files can only read the song, so none of them can change it
// in a way that Undo doesn't take back.
import extra/undo { History }
import ./music/duet { Song }

pub type Draft { pub readonly song: Song, history: History<Song> }

pub fn Draft.new(take song: Song) -> Draft { Draft { song, history: History<Song>.new() } }

// A change that leaves the song as it was isn't a step for Undo.
pub fn Draft.change(edit self, take changed: Song) {
  if changed != @song { @history.record(replace(edit @song, changed)) }
}

pub fn Draft.can_undo(self) -> Bool { @history.can_undo() }

pub fn Draft.undo(edit self) { @history.undo(edit @song) }
