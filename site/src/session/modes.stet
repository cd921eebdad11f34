// Free play and the puzzles each have their own draft. One has the stage, and the other waits.
import ../puzzles/puzzle { Puzzle }
import ./draft { Draft }

data Attempt { puzzle: Puzzle, draft: Draft }

type Puzzling = idle | waiting(Attempt) | on_stage(Attempt)

// Free play has the stage whenever no puzzle does.
pub type Modes { free_play: Draft, puzzling: Puzzling }

pub fn Modes.new(take free_play: Draft) -> Modes { Modes { free_play, puzzling: :idle } }

// The puzzle that has the stage, if one does.
pub fn Modes.puzzle(self) -> Puzzle? {
  if @puzzling is :on_stage(attempt) { attempt.puzzle } else { none }
}

// The draft that has the stage.
pub fn Modes.draft(self) -> edit Draft {
  if edit @puzzling is :on_stage(attempt) { attempt.draft } else { @free_play }
}

// This ends any earlier attempt.
pub fn Modes.start(edit self, puzzle: Puzzle) {
  @puzzling = :on_stage(Attempt { puzzle, draft: Draft(puzzle.song()) })
}

// Gives the stage back to the attempt that was left, or starts on `next` if there's none.
pub fn Modes.resume(edit self, next: Puzzle) {
  match replace(edit @puzzling, :idle) {
    :waiting(attempt) | :on_stage(attempt) => @puzzling = :on_stage(attempt)
    :idle => @start(next)
  }
}

// Gives the stage to free play. An attempt waits, unless it has solved its puzzle.
pub fn Modes.leave_puzzle(edit self, is_solved: Bool) {
  @puzzling = match replace(edit @puzzling, :idle) {
    :on_stage(attempt) => if is_solved { :idle } else { :waiting(attempt) }
    other => other
  }
}
