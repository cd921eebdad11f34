fn names(scale: Scale) -> Text { player_steps.map(step => scale.note_name(step)).join(" ") }

test "each scale is spelled as a musician would spell it" {
  expect names(:major) == "C4 D4 E4 F4 G4 A4 B4 C5 D5 E5"
  expect names(:dorian) == "C4 D4 E♭4 F4 G4 A4 B♭4 C5 D5 E♭5"
  expect names(:minor) == "C4 D4 E♭4 F4 G4 A♭4 B♭4 C5 D5 E♭5"
  expect names(:harmonic) == "C4 D4 E♭4 F4 G4 A♭4 B4 C5 D5 E♭5"
  expect Scale.major.note_name(0) == "G2"
}

test "pitches are numbered as in MIDI" {
  expect player_steps.map(step => Scale.major.pitch(step))
    == [60, 62, 64, 65, 67, 69, 71, 72, 74, 76]
  expect Scale.minor.pitch(1) == 44
}

test "the staircase is at concert pitch" {
  expect Scale.major.frequency(15).to_fixed(2) == "440.00"
  expect Scale.major.frequency(middle_c).to_fixed(2) == "261.63"
  expect Scale.major.frequency(0).to_fixed(2) == "98.00"
}
