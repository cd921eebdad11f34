// The player's best result in each puzzle, which the browser keeps.
import json { Json }
import storage
import ./puzzle { Puzzle }

data Progress { fewest_notes: Map<Text, Int> = Map() }
Progress is Json

live saved = storage.slot("progress", Progress {})

pub fn best(puzzle: Puzzle) -> Int? { @saved.value.fewest_notes.get(puzzle.name) }

pub fn record(puzzle: Puzzle, notes: Int) {
  @saved.change(it => {
    edit fewest = it.fewest_notes.get_or_insert(puzzle.name, notes)
    fewest = min(fewest, notes)
  })
}

pub fn first_unsolved() -> Puzzle? { Puzzle.all.first_where(puzzle => best(puzzle) is none) }
