// The tests of the solver and of the pars rely on these definitions, so they're checked by hand.
import ../music/helpers { first_turn, step_named }
import ../music/scale { player_steps }

fn beat_on(player: Str, take broken: List<Rule>) -> Beat {
  Beat { turn: first_turn(player), reply: step_named("C3"), broken }
}

fn allowed_after(puzzle: Puzzle, last: Beat) -> Text {
  allowed = player_steps.filter(step => puzzle.allows(last, step))
  allowed.map(step => Scale.major.note_name(step)).join(" ")
}

test "every rule is on in a puzzle, and those to be broken are ranked lowest" {
  puzzle = each(Puzzle.all)
  others = Rule.all.filter(rule => not puzzle.goal.has(rule))
  expect puzzle.song().rulebook.active() == others + puzzle.goal
}

test "a puzzle allows just the moves that its instruction says" {
  expect Puzzle.cellar.gait.instruction == "Move no more than one step at a time."
  expect allowed_after(:cellar, beat_on("G4", [])) == "F4 G4 A4"
  expect Puzzle.sour.gait.instruction == "Move no more than two steps at a time."
  expect allowed_after(:sour, beat_on("G4", [])) == "E4 F4 G4 A4 B4"
  expect Puzzle.heresy.gait.instruction == "Jump as far as you like."
  expect allowed_after(:heresy, beat_on(each("C4", "E5"), [])) == "C4 D4 E4 F4 G4 A4 B4 C5 D5 E5"
}

test "a puzzle with two rules needs both to be broken by one note" {
  half_done = beat_on("G4", [each(Rule.step_back, :contrary)])
  expect not Puzzle.double.is_solved_by(half_done) and allowed_after(:double, half_done) != ""
  done = beat_on("G4", [:singable, :step_back, :contrary])
  expect Puzzle.double.is_solved_by(done) and allowed_after(:double, done) == ""
}
