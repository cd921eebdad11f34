import ../music/duet { Note, Song }

fn last_beat(song: Song) -> Beat {
  song.duet().last() else panic("a puzzle has an opening note")
}

fn followed_by(song: Song, step: PlayerStep) -> Song {
  Song { ..song, melody: song.melody + [Note { step }] }
}

// The model tries every melody of up to this many more notes, and remembers nothing.
fn can_solve_within(puzzle: Puzzle, song: Song, notes: Int) -> Bool {
  last = last_beat(song)
  if puzzle.is_solved_by(last) { return true }
  notes > 0 and player_steps.any(step => {
    puzzle.allows(last, step) and can_solve_within(puzzle, followed_by(song, step), notes - 1)
  })
}

test "each puzzle can be solved in par, and in no fewer notes" {
  puzzle = each(Puzzle.all)
  expect can_solve_within(puzzle, puzzle.song(), puzzle.par)
  expect not can_solve_within(puzzle, puzzle.song(), puzzle.par - 1)
}

test "the solver's melody is allowed, solves the puzzle and makes par" {
  puzzle = each(Puzzle.all)
  var song = puzzle.song()
  trap = shortest_trap(puzzle, last_beat(song)) else panic("there's no trap")
  for step in trap {
    expect puzzle.allows(last_beat(song), step)
    song = followed_by(song, step)
  }

  expect puzzle.is_solved_by(last_beat(song)) and trap.size == puzzle.par
}

test "no position that a player can reach is a dead end" {
  puzzle = each(Puzzle.all)
  var seen = Set<Stance>(), waiting: List<Song> = [puzzle.song()]
  while waiting.pop() is some(song) {
    last = last_beat(song)
    if not seen.add(last.stance()) { continue }
    expect shortest_trap(puzzle, last) is not none
    for step in player_steps {
      if puzzle.allows(last, step) { waiting.push(followed_by(song, step)) }
    }
  }
}
