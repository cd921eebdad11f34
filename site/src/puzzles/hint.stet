// The hint for the puzzle that has the stage.
import ../music/scale { PlayerStep }
import ../session/session
import ./solver

// The shortest way to solve the puzzle from here, once it's been asked for.
pub var trap: List<PlayerStep>? = none

pub fn show() {
  if session.puzzle is some(current) and session.beats.last() is some(last) {
    @trap = solver.shortest_trap(current, last)
  }
}

pub fn put_away() { @trap = none }
