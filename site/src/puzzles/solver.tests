import ../music/duet { Song }
import ../music/rhythm { Note }

fn last_beat(song: Song) -> Beat { song.duet().last() else panic("a puzzle has a first note") }

fn followed_by(song: Song, step: PlayerStep) -> Song {
  Song { ..song, melody: song.melody + [Note { step }] }
}

// The model tries every melody of up to this many more notes, and remembers nothing.
fn can_solve_within(puzzle: Puzzle, song: Song, notes: Int) -> Bool {
  last = last_beat(song)
  if puzzle.is_solved_by(last) { return true }
  notes > 0 and player_steps.any(step => {
    puzzle.allows(last, step) and can_solve_within(puzzle, followed_by(song, step), notes - 1)
  })
}

test "each puzzle can be solved in par, and in no fewer notes" {
  puzzle = each(Puzzle.all)
  expect can_solve_within(puzzle, puzzle.song(), puzzle.par)
  expect not can_solve_within(puzzle, puzzle.song(), puzzle.par - 1)
}

test "the solver's melody is allowed, solves the puzzle and makes par" {
  puzzle = each(Puzzle.all)
  var song = puzzle.song()
  trap = shortest_trap(puzzle, last_beat(song)) else panic("there's no trap")
  for step in trap {
    expect puzzle.allows(last_beat(song), step)
    song = followed_by(song, step)
  }

  expect puzzle.is_solved_by(last_beat(song)) and trap.size == puzzle.par
}

test "no position that a player can reach is a dead end" {
  puzzle = each(Puzzle.all)
  var seen = Set<Stance>(), waiting: List<Song> = [puzzle.song()]
  while waiting.pop() is some(song) {
    last = last_beat(song)
    if not seen.add(last.stance()) { continue }
    expect shortest_trap(puzzle, last) is not none
    for step in player_steps {
      if puzzle.allows(last, step) { waiting.push(followed_by(song, step)) }
    }
  }
}

fn hint_after(puzzle: Puzzle, song: Song) -> List<PlayerStep> {
  shortest_trap(puzzle, last_beat(song)) else panic("there's no trap")
}

// If a hint works, and is never more than a note longer than the hint after any move, then no
// melody is shorter.
test "from every position that a player can reach, the hint works and is the shortest" {
  set_time_limit(120s)
  puzzle = each(Puzzle.all)
  var hint_sizes = Map<Stance, Int>(), waiting: List<Song> = [puzzle.song()]
  var moves = List<(Stance, Stance)>()
  while waiting.pop() is some(song) {
    last = last_beat(song)
    if hint_sizes.has(last.stance()) { continue }
    hint = hint_after(puzzle, song)
    hint_sizes[last.stance()] = hint.size
    expect_to_solve(puzzle, song, hint)
    for step in player_steps.filter(step => puzzle.allows(last, step)) {
      longer = followed_by(song, step)
      next = last_beat(longer)
      if puzzle.is_solved_by(next) {
        expect hint.size == 1
      } else {
        moves.push((last.stance(), next.stance()))
        waiting.push(longer)
      }
    }
  }

  for (from, to) in moves { expect hint_sizes[from] <= hint_sizes[to] + 1 }
}

fn expect_to_solve(puzzle: Puzzle, take song: Song, trap: [PlayerStep]) {
  var played = song
  for step in trap {
    expect puzzle.allows(last_beat(played), step)
    played = followed_by(played, step)
  }

  expect puzzle.is_solved_by(last_beat(played))
}
