import ./helpers { first_turn, step_named, turn_after }
import ./scale { partner_steps }

fn barred_by(rule: Rule, turn: Turn) -> Text {
  barred = partner_steps.filter(reply => turn.breaks(rule, reply))
  barred.map(reply => Scale.major.note_name(reply)).join(" ")
}

test "seconds, fourths, sevenths and the tritone don't sound sweet" {
  expect barred_by(:sweet, first_turn("C4")) == "G2 B2 D3 G3 B3 D4"
  expect barred_by(:sweet, first_turn("F4")) == "G2 B2 C3 E3 G3 B3 C4"
}

test "the partner may neither share the player's step nor pass it" {
  expect barred_by(:below, first_turn("C4")) == "C4 D4"
  expect barred_by(:below, first_turn("E4")) == ""
}

test "a fifth may not follow a fifth, even an octave wider or on the same notes" {
  expect barred_by(:fifths, turn_after("G4", "C4", then: "A4")) == "D3 D4"
  expect barred_by(:fifths, turn_after("G4", "C3", then: "G4")) == "C3 C4"
  expect barred_by(:fifths, turn_after("E4", "C3", then: "A4")) == ""
}

test "a diminished fifth isn't a bare fifth" {
  expect barred_by(:fifths, turn_after("F4", "B3", then: "G4")) == ""
  expect barred_by(:fifths, turn_after("G4", "C4", then: "F4")) == ""
}

test "an octave may not follow an octave" {
  expect barred_by(:octaves, turn_after("C4", "C3", then: "D4")) == "D3 D4"
  expect barred_by(:octaves, turn_after("C4", "A2", then: "D4")) == ""
}

test "a tritone or anything over a fifth is an awkward jump" {
  expect barred_by(:singable, turn_after("A4", "F3", then: "G4")) == "G2 A2 B2 B3 D4"
}

test "a leap of a fourth is followed by exactly one step back" {
  after_rise = turn_after("A4", "F3", then: "G4", partner_climb: 3)
  expect partner_steps.filter(reply => not after_rise.breaks(:step_back, reply))
    == [step_named("E3")]
  after_fall = turn_after("A4", "F3", then: "G4", partner_climb: -3)
  expect partner_steps.filter(reply => not after_fall.breaks(:step_back, reply))
    == [step_named("G3")]
  expect barred_by(:step_back, turn_after("A4", "F3", then: "G4", partner_climb: each(-2, 2))) == ""
}

test "only following the player isn't contrary" {
  expect barred_by(:contrary, turn_after("F4", "A3", then: "G4")) == "B3 C4 D4"
  expect barred_by(:contrary, turn_after("E4", "C3", then: "D4")) == "G2 A2 B2"
  expect barred_by(:contrary, turn_after("E4", "C3", then: "E4")) == ""
}

test "the rules about moving don't apply to the first note" {
  rule = each(Rule.fifths, :octaves, :singable, :step_back, :contrary)
  expect barred_by(rule, first_turn("G4")) == ""
}

test "each rule goes by its name in README.md" {
  expect Rule.all.map(rule => "{rule.name}: {rule.title}") == [
    "sweet: Sound sweet",
    "below: Stay below",
    "fifths: No repeated fifths",
    "octaves: No repeated octaves",
    "singable: No awkward jumps",
    "step_back: Step back after a leap",
    "contrary: Be contrary",
  ]
}
