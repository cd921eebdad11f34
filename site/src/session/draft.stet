// A song that's being worked on. Other files can only read the song, so none of them can change it
// in a way that Undo doesn't take back.
import extra/undo { History }
import ../music/duet { Song }

// Past this many changes, Undo forgets the oldest.
const steps_remembered = 1000

// A tune or a link as it came, and the player's own song from before it.
data Loan { borrowed: Song, displaced: Song }

// The steps that follow a loan all share it.
data Version { song: Song, loan: Frozen<Loan>? = none }

pub type Draft { now: Version, history: History<Version> }
  claim @history.max_steps == steps_remembered

pub fn Draft.new(take song: Song) -> Draft {
  claim result.song() == song and result.own_song() == song

  Draft { now: Version { song }, history: History<Version>.new(max_steps: steps_remembered) }
}

pub fn Draft.song(self) -> read Song { @now.song }

// The song to keep. A tune or a link only becomes that while the player has changed it.
pub fn Draft.own_song(self) -> read Song {
  if @now.loan is some(loan) and loan.borrowed == @now.song { loan.displaced } else { @now.song }
}

// Makes a change of the player's own. One that leaves the song as it was isn't a step for Undo, and
// doesn't end what could be redone.
pub fn Draft.change(edit self, take changed: Song) {
  claim @song() == changed
  claim if (old @now.loan)?.borrowed != changed { @own_song() == changed }

  @step_to(Version { song: changed, loan: @now.loan })
}

// Shows a tune or a link in place of the song.
pub fn Draft.borrow(edit self, take borrowed: Song) {
  claim @song() == borrowed and @own_song() == old @own_song()

  loan = Frozen.of(Loan { borrowed, displaced: @own_song() })
  @step_to(Version { song: borrowed, loan })
}

fn Draft.step_to(edit self, take next: Version) {
  if next.song != @now.song { @history.record(replace(edit @now, next)) }
}

pub fn Draft.can_undo(self) -> Bool { @history.can_undo() }

// Returns false if there's nothing to take back.
pub fn Draft.undo(edit self) -> ignorable Bool {
  claim result == old @can_undo()

  // Redo gives back the history as well as the song, so a run of Redos retraces a run of Undos.
  claim if result { @can_redo() and identical(redone(self), old self) }
  claim if not result { identical(self, old self) }

  @history.undo(edit @now)
}

pub fn Draft.can_redo(self) -> Bool { @history.can_redo() }

// Puts back what the last Undo took, if nothing has changed since.
pub fn Draft.redo(edit self) { @history.redo(edit @now) }

spec fn redone(draft: Draft) -> Draft {
  var later = draft
  later.redo()
  later
}

// Undo brings back the song from before a change, a tune or a link, and the one that was kept then.
pub proof fn undo_takes_back(draft: Draft, other: Song, is_borrowed: Bool) {
  require other != draft.song()

  spec back = tried_and_undone(draft, other, is_borrowed)
  claim back.song() == draft.song() and back.own_song() == draft.own_song()
}

spec fn tried_and_undone(draft: Draft, other: Song, is_borrowed: Bool) -> Draft {
  var later = draft
  if is_borrowed { later.borrow(other) } else { later.change(other) }
  later.undo()
  later
}
