// What's being played: the song that has the stage, and the duet that comes of it. The player's
// ways to change it are in notes.stet, changes.stet and puzzles/attempt.stet, which all end up
// here.
import ../music/duet { Song }
import ../music/scale { PartnerStep }
import ../puzzles/puzzle { Puzzle }
import ../sharing/address
import ./draft { Draft }
import ./keeping
import ./modes { Modes }

var modes = Modes(Draft(keeping.recall()))

// This is none in free play.
pub live puzzle = @modes.puzzle()

pub live song = @modes.draft().song()
pub live can_undo = @modes.draft().can_undo()
pub live can_redo = @modes.draft().can_redo()

pub live ranked = @song.rulebook.active()
pub live beats = @song.duet()

// What the duet would be with Finish off.
pub live improvised = if @song.is_finished { @song.improvised() } else { @beats }

// The improvised reply at this position, if finishing the song has changed it.
pub fn replaced_reply(at: Int) -> PartnerStep? {
  reply = (try @improvised.get(at)).reply
  if reply == @beats[at].reply { none } else { reply }
}

// Makes a change of the player's own.
pub fn revise(make_change: fn(edit Song)) {
  var revised = @song
  make_change(edit revised)
  redraft(it => it.change(revised))
}

// Changes the draft that has the stage. The player's own song is saved only when it changes, since
// another tab may have saved a newer one.
pub fn redraft(make_change: fn(edit Draft)) {
  (shown_before, own_before) = (@song, @modes.draft().own_song())
  make_change(edit @modes.draft())
  if @puzzle is not none { return }
  if @modes.draft().own_song() != own_before { keeping.keep(@modes.draft().own_song()) }
  if @song != shown_before { address.drop_link() }
}

// This goes around `redraft`, which would take the link out of the address before the player had
// changed anything. Nothing needs saving, since borrowing never changes which song is their own.
pub fn borrow_link(shared: Song) { @modes.draft().borrow(shared) }

pub fn start_puzzle(chosen: Puzzle) { @modes.start(chosen) }

pub fn resume_puzzle(next: Puzzle) { @modes.resume(next) }

pub fn leave_puzzle(is_solved: Bool) { @modes.leave_puzzle(is_solved: is_solved) }
