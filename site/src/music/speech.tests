import ./beat { answer }
import ./helpers { first_turn, melody, step_named, turn_after }
import ./tunes { Tune }

fn said(turn: Turn, ranked: [Rule]) -> Text {
  speech = explain(answer(turn, ranked), ranked)
  "{speech.headline} {speech.reason}"
}

test "it says where it begins" {
  expect said(first_turn("E4"), Rule.all)
    == "You begin on E4, so I begin on C3. Of my 7 legal notes, I like C3 best."
}

test "it names the note that it wanted, and the rule that barred it" {
  expect said(turn_after("E4", "C3", then: "F4"), Rule.all)
    == "You go up, so I go down to A2. I wanted B2, but it would clash with your F4 (a diminished fifth). A2 is my only legal note."
  expect said(turn_after("A4", "D3", then: "G4"), [:sweet, :fifths])
    == "You go down, and I happen to go up to E3. I wanted C3, but it would repeat a bare fifth. Of my 5 legal notes, I like E3 best."
}

test "it says when it's stepping back, but only while that rule is on" {
  turn = turn_after("A4", "C3", then: "B4", partner_climb: 3)
  expect said(turn, Rule.all)
    == "I’ve just leapt, so I step back down to B2. B2 is my only legal note."
  expect said(turn, [:contrary]).starts_with("You go up, so I go down to B2.")
}

test "it says when it has run out of stairs" {
  expect said(turn_after("E4", "G2", then: "G4"), Rule.all)
    == "You go up, but I stay on G2. I can’t go any further down. G2 is my only legal note."
}

test "it describes following, and a repeated note" {
  expect said(turn_after("E4", "C3", then: "F4"), [:sweet])
    .starts_with("You go up, and I come along to D3.")
  expect said(turn_after("G4", "C3", then: "G4"), Rule.all)
    .starts_with("You stay put, so I wander down to B2.")
  expect said(turn_after("E4", "C3", then: "E4"), Rule.all)
    .starts_with("You stay put, and I stay on C3.")
}

test "when it's cornered, it names every rule that it breaks" {
  expect said(turn_after("E4", "G2", then: "F4"), Rule.all)
    == "Cornered! I break “Be contrary”. No note is legal. A2 does the least harm, though it has to follow you up."
  expect said(turn_after("C4", "G2", then: "C5", partner_climb: 3), Rule.all)
    .starts_with("Cornered! I break “Step back after a leap” and “Be contrary”.")
}

test "in the harmonic minor, it spells the flats and hears the augmented second" {
  beats = Song { scale: :harmonic, melody: melody("C4 D4 E4 E4 D4") }.duet()
  expect beats[2..].map(beat => said(beat.turn, Rule.all)) == [
    "You go up, so I go down to G2. I wanted A♭2, but it would make an awkward jump (an augmented second). G2 is my only legal note.",
    "You stay put, so I wander up to A♭2. Of my 3 legal notes, I like A♭2 best.",
    "Cornered! I break “No awkward jumps”. No note is legal. B2 does the least harm, though it has to make an awkward jump (an augmented second).",
  ]
  expect measure(beats[3].turn, beats[3].reply)
    == "A♭2 and E♭4 make a perfect fifth plus an octave: 11 steps, 19 semitones."
}

test "it can say why it passed over any step" {
  beat = answer(turn_after("E4", "C3", then: "D4"), Rule.all)
  expect discuss(beat, Rule.all, step_named("D3")).headline == "You go down, so I go up to D3."
  expect discuss(beat, Rule.all, step_named("F3"))
    == Speech { headline: "Why not F3?", reason: "It’s perfectly legal. I just like D3 better." }
  expect discuss(beat, Rule.all, step_named("A2")).reason
    == "It would clash with your D4 (a perfect fourth) and follow you down."
  expect discuss(beat, Rule.all, step_named("D4")).reason
    == "It would share your step and make an awkward jump (a major second plus an octave)."
}

test "it doesn't talk of passing the player when it's already above" {
  var song = Song { melody: melody("E5 D5 C5 B4 A4 G4 F4 E4 D4 C4 C4") }
  song.rulebook.move(:contrary, 0)
  reasons = song.duet().map(beat => discuss(beat, song.rulebook.active(), step_named("D4")).reason)
  expect reasons[9..] == [
    "No note is legal. D4 does the least harm, though it has to clash with your C4 (a major second) and let you pass me on the stairs.",
    "It would clash with your C4 (a major second) and stay above you.",
  ]
}

test "it measures the harmony both ways" {
  expect measure(first_turn("E4"), step_named("C3"))
    == "C3 and E4 make a major third plus an octave: 9 steps, 16 semitones."
}

test "it names just the rules that it breaks" (turn: Turn, ranked: List<Rule>) {
  beat = answer(turn, ranked)
  headline = explain(beat, ranked).headline
  for rule in Rule.all {
    expect headline.contains(rule.title) == (ranked.has(rule) and turn.breaks(rule, beat.reply))
  }
}

fn last_words(song: Song, about: Str) -> Speech {
  beat = song.duet().last() else panic("the melody has a note")
  discuss(beat, song.rulebook.active(), step_named(about))
}

test "it doesn't call a third bare fifth the second" {
  var song = Song { melody: melody("G4 E5 E4 D5 D5") }
  song.rulebook.move(:fifths, 6)

  // A2 under E4 and G2 under D5 are the first two.
  expect song.duet()[3].broken == [Rule.fifths]
  expect last_words(song, about: "G2").reason == "It would repeat a bare fifth."
}

test "it doesn't call a unison an octave without saying why" {
  song = Song { melody: melody("C4 C4") }
  expect last_words(song, about: "C3").reason == "It would repeat an octave."
  expect last_words(song, about: "C4").reason
    == "It would share your step, repeat an octave (a unison counts as one) and make an awkward jump (a perfect octave)."
}

test "it doesn't claim to be contrary while that rule is off" {
  var song = Song { melody: melody("E4 G4") }
  song.rulebook.switch(:contrary, false)
  expect last_words(song, about: "B2").headline == "You go up, and I happen to go down to B2."
}

test "it talks of passing the player only if it would move" {
  turn = turn_after("E4", "D4", then: "C4")
  expect objection(turn, :below, step_named("D4")) == "let you pass me on the stairs"
  from_below = turn_after("E4", "C4", then: "C4")
  expect objection(from_below, :below, step_named("D4")) == "pass you on the stairs"
}

// What it says about a note, at a beat of the finished song that's counted from 1.
fn with_hindsight(song: Song, beat: Int, about: Str) -> Speech {
  beats = Song { ..song, is_finished: true }.duet()
  discuss(beats[beat - 1], song.rulebook.active(), step_named(about))
}

test "with hindsight, it says why it passed over its favorite" {
  expect with_hindsight(Song { melody: melody("E4 D4 C4") }, 1, about: "A2") == Speech {
    headline: "You begin on E4, so I begin on A2.",
    reason: "With C3, I wouldn’t end on C.",
  }

  var song = Song { melody: melody("E4 F4 G4 A4") }
  expect with_hindsight(song, 1, about: "G3").reason
    == "With C3, I’d break “Be contrary” more often."
  expect with_hindsight(song, 4, about: "C3").reason == "With D3, I wouldn’t end on C."
  song.rulebook.switch(:contrary, false)
  expect with_hindsight(song, 3, about: "B2").reason == "With C3, I wouldn’t step to my last C."
}

test "with hindsight, each note that it would have preferred has its own reason" {
  song = Song { melody: melody("E4 F4 G4 A4") }
  expect with_hindsight(song, 1, about: "E3")
    == Speech { headline: "Why not E3?", reason: "With E3, I wouldn’t end on C." }
  expect with_hindsight(song, 1, about: "C3").reason
    == "With C3, I’d break “Be contrary” more often."
  expect with_hindsight(song, 1, about: "A3").reason
    == "It’s perfectly legal. I just like G3 better."
  expect with_hindsight(song, 1, about: "B2").reason
    == "It would clash with your E4 (a perfect fourth)."
}

test "with hindsight, it confesses a corner and then gives its reason" {
  song = Song { melody: Tune.carol.melody() }
  expect with_hindsight(song, 7, about: "G3") == Speech {
    headline: "Cornered! I break “Be contrary”.",
    reason: "No note is legal. G3 does the least harm, though it has to follow you down. With B3, I’d break “Be contrary” more often.",
  }

  expect with_hindsight(song, 7, about: "B3").reason
    == "With B3, I’d break “Be contrary” more often."
}

fn first_words(song: Song, about: Str) -> Speech {
  discuss(song.duet()[0], song.rulebook.active(), step_named(about))
}

test "an opening is its whole reason, finished or not" {
  var song = Song { melody: melody("E4 F4 G4 A4"), is_finished: each(false, true) }
  song.opening = step_named("G3")
  expect first_words(song, about: "G3")
    == Speech { headline: "You begin on E4, so I begin on G3.", reason: "You asked for G3." }

  // It likes C3 better than G3, and A3 less.
  expect first_words(song, about: each("C3", "A3")).reason
    == "It’s perfectly legal, but you asked for G3."
  expect first_words(song, about: "B2").reason == "It would clash with your E4 (a perfect fourth)."
}

test "it gives the player the credit for an opening that it likes best anyway" {
  song = Song { melody: melody("E4 E4"), opening: step_named("C3") }
  expect first_words(song, about: "C3").reason == "You asked for C3."
  expect last_words(song, about: "C3") == last_words(Song { ..song, opening: none }, about: "C3")
}

test "it says which rule bars an opening, and then why it chose its own note" {
  var song = Song { melody: melody("E4 D4 C4"), opening: step_named("F3") }
  refusal = "You asked for F3, but it would clash with your E4 (a major seventh)."
  expect first_words(song, about: "C3").reason == "{refusal} Of my 7 legal notes, I like C3 best."
  expect first_words(song, about: "G3").reason == "It’s perfectly legal. I just like C3 better."
  song.is_finished = true
  expect first_words(song, about: "A2").reason == "{refusal} With C3, I wouldn’t end on C."
}
