import ./helpers { first_turn, step_named, turn_after }
import ./scale { Scale }

fn reply_to(turn: Turn, ranked: [Rule]) -> Text {
  Scale.major.note_name(choose_reply(turn, ranked))
}

test "the partner starts at home, or as near as sounds sweet" {
  expect reply_to(first_turn("E4"), Rule.all) == "C3"
  expect reply_to(first_turn("D4"), Rule.all) == "B2"
  expect reply_to(first_turn("F4"), Rule.all) == "D3"
}

test "of two notes that are as near to home, it takes the lower" {
  // B2 and D3 are both sweet under D4, and so are A2 and E3 under C4.
  expect reply_to(first_turn("D4"), [:sweet]) == "B2"
  expect reply_to(turn_after("C4", "C3", then: "C4"), [:sweet, :octaves]) == "A2"
}

test "it goes the opposite way, even where following would be easier" {
  turn = turn_after("G4", "E3", then: "A4")
  expect reply_to(turn, Rule.all) == "D3"
  falling = turn_after("A4", "F3", then: "G4")
  expect reply_to(falling, [:sweet, :octaves, :contrary]) == "G3"
  expect reply_to(falling, [:sweet, :octaves]) == "E3"
}

test "it skips past a second bare fifth, unless that rule is off" {
  turn = turn_after("G4", "C3", then: "D5")
  expect reply_to(turn, [:sweet, :contrary]) == "B2"
  from_fifth = turn_after("B4", "E3", then: "C5")
  expect reply_to(from_fifth, [:sweet]) == "F3"
  expect reply_to(from_fifth, [:sweet, :fifths]) == "E3"
}

test "it waits on the bottom step rather than follow" {
  expect reply_to(turn_after("E4", "G2", then: "G4"), Rule.all) == "G2"
}

test "when it's cornered, the rank decides which rule goes" {
  // G2 clashes with F4, and every other note lies upward.
  turn = turn_after("E4", "G2", then: "F4")
  expect legal_replies(turn, Rule.all).is_empty()
  expect reply_to(turn, [:sweet, :contrary]) == "A2"
  expect reply_to(turn, [:contrary, :sweet]) == "G2"
  expect broken_rules(turn, Rule.all, step_named("A2")) == [Rule.contrary]
}

test "with no rules, it just takes a step toward home" {
  expect reply_to(turn_after("C4", "G3", then: "G4"), []) == "F3"
}

// The model scores each note with a binary number, in which a rule outweighs all those below it.
fn penalty(turn: Turn, ranked: [Rule], reply: PartnerStep) -> Int {
  var total = 0
  for rule in ranked {
    total = 2 * total + if turn.breaks(rule, reply) { 1 } else { 0 }
  }

  total
}

test "no note has a smaller penalty than the reply" (turn: Turn, rules: Set<Rule>) {
  var ranked = List<Rule>()
  for rule in rules { ranked.push(rule) }
  least = partner_steps.map(reply => penalty(turn, ranked, reply)).min()
  expect penalty(turn, ranked, choose_reply(turn, ranked)) == least
}
