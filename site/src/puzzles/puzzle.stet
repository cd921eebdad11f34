// The puzzles. Each fixes the rules and the first note, and asks for a melody that makes the
// partner break a particular rule.
import ../music/beat { Beat }
import ../music/duet { Song }
import ../music/rhythm { Note }
import ../music/rulebook { Rulebook }
import ../music/rules { Rule }
import ../music/scale { PlayerStep, Scale }

// How many steps the player may move at a time.
pub table Gait | reach: Int | instruction: Str {
  tiptoe       | 1          | "Move no more than one step at a time."
  stroll       | 2          | "Move no more than two steps at a time."
  free         | 9          | "Jump as far as you like."
}

// `par` is the fewest notes that will do, after `first_note`, which is played for the player. Best
// results are saved by a puzzle's name, such as `cellar`, so changing that would lose its result.
pub table Puzzle | title: Str | scale: Scale | first_note: PlayerStep | gait: Gait
    | goal: List<Rule> | par: Int {
  cellar   | "The cellar door" | :major    | 12 | :tiptoe | [:contrary]             | 3
  trespass | "Trespass"        | :major    | 17 | :tiptoe | [:below]                | 6
  sour     | "A sour note"     | :dorian   | 14 | :stroll | [:sweet]                | 3
  stumble  | "Wrong-footed"    | :major    | 14 | :stroll | [:step_back]            | 3
  hollow   | "Hollow"          | :minor    | 10 | :free   | [:octaves]              | 3
  gap      | "Mind the gap"    | :harmonic | 10 | :tiptoe | [:singable]             | 4
  heresy   | "The old heresy"  | :major    | 14 | :free   | [:fifths]               | 3
  double   | "Two at a blow"   | :dorian   | 17 | :stroll | [:step_back, :contrary] | 5
}

pub table clue(puzzle: Puzzle) -> Str {
  :cellar   => "Contra backs away from you, but the stairs don’t go down forever."
  :trespass => "Walk toward Contra, and Contra walks toward you."
  :sour     => "With no room left to be contrary, even a clash will do."
  :stumble  => "First force a leap. Then spoil the step that Contra owes."
  :hollow   => "Some notes have few friends in a minor scale. Land on one from an octave."
  :gap      => "Between A♭ and B, a single step spans three semitones."
  :heresy   => "Pin Contra near the bottom on a fifth, and then offer nothing but another."
  :double   => "Make Contra leap to the top, and owe a step that can’t be taken."
}

// Every rule is on, and the ones to be broken are ranked lowest.
pub fn Puzzle.song(self) -> Song {
  var rulebook = Rulebook()
  for rule in @goal { rulebook.move(rule, Rule.all.size - 1) }
  Song { scale: @scale, rulebook, melody: [Note { step: @first_note }] }
}

pub fn Puzzle.is_solved_by(self, beat: Beat) -> Bool { @goal.all(rule => beat.broken.has(rule)) }

// Whether the player may follow `last` with this step. Once the puzzle is solved, the duet is over.
pub fn Puzzle.allows(self, last: Beat, step: PlayerStep) -> Bool {
  not @is_solved_by(last) and (step - last.turn.player).abs() <= @gait.reach
}

pub fn Puzzle.next(self) -> Puzzle? { Puzzle.all.get(Int(self) + 1) }
