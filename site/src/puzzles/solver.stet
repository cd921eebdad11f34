// Finds the shortest way to solve a puzzle, for hints.
import ../music/beat { Beat, answer, next_turn }
import ../music/rules { Stance }
import ../music/scale { PlayerStep, player_steps }
import ./puzzle { Puzzle }

// The fewest notes that solve the puzzle when they're played after `last`, or none if no melody
// can. The partner remembers nothing but its stance, so a breadth-first search has few to visit.
pub fn shortest_trap(puzzle: Puzzle, last: Beat) -> List<PlayerStep>? {
  ranked = puzzle.song().rulebook.active()
  var seen = Set<Stance>(), waiting = Deque<(Beat, List<PlayerStep>)>()
  waiting.push_back((last, []))
  while waiting.pop_front() is some((beat, path)) {
    if puzzle.is_solved_by(beat) { return path }
    if not seen.add(beat.stance()) { continue }
    for step in player_steps {
      if not puzzle.allows(beat, step) { continue }
      next = answer(next_turn(puzzle.scale, beat, step), ranked)
      waiting.push_back((next, path + [step]))
    }
  }

  none
}
