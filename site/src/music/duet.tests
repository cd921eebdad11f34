import ./helpers { melody, replies, step_named }

test "a rising scale drives the partner down, and then corners it" {
  song = Song { melody: melody("C4 D4 E4 F4 G4 A4 B4") }
  expect replies(song) == "C3 B2 A2 A2 G2 C3 B2"
  expect song.duet().map(beat => beat.is_cornered())
    == [false, false, false, false, false, true, false]
  expect song.duet()[5].broken == [Rule.contrary]
}

test "the same melody gets other replies when a rule is off" {
  var song = Song { melody: melody("E4 F4 G4 A4") }

  // The last reply isn't A2, since that would be a second octave in a row.
  expect replies(song) == "C3 A2 G2 C3"
  song.rulebook.switch(:contrary, false)

  // Now it follows, but not to D3 at the end, which would be a second fifth in a row.
  expect replies(song) == "C3 D3 C3 C3"
}

test "the partner sings an opening, and answers the rest from there" {
  var song = Song { melody: melody("E4 F4 G4 A4"), opening: step_named("G3") }
  expect replies(song) == "G3 F3 E3 D3"
  song.opening = step_named("E3")
  expect replies(song) == "E3 D3 C3 A2"
  song.scale = :minor
  expect replies(song) == "E♭3 D3 C3 A♭2"
}

test "an opening is sung only while no rule bars it" {
  var song = Song { melody: melody("C4 D4"), is_finished: each(false, true) }
  (opening, rule) = each(("D3", Rule.sweet), ("C4", Rule.below))
  own_line = replies(song)
  song.opening = step_named(opening)
  expect replies(song) == own_line
  song.rulebook.switch(rule, false)
  expect replies(song).starts_with(opening) and not song.duet()[0].is_cornered()
}

test "a change of scale can bar an opening" {
  var song = Song { scale: :minor, melody: melody("F4"), opening: step_named("B2") }
  expect replies(song) == "B♭2"
  song.scale = :major
  expect replies(song) == "D3"
}

test "an empty melody makes an empty duet" { expect Song {}.duet().is_empty() }
