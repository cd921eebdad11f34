fn names(scale: Scale) -> Text { player_steps.map(step => scale.note_name(step)).join(" ") }

test "each scale is spelled as a musician would spell it" {
  expect names(:major) == "C4 D4 E4 F4 G4 A4 B4 C5 D5 E5"
  expect names(:dorian) == "C4 D4 E♭4 F4 G4 A4 B♭4 C5 D5 E♭5"
  expect names(:minor) == "C4 D4 E♭4 F4 G4 A♭4 B♭4 C5 D5 E♭5"
  expect names(:harmonic) == "C4 D4 E♭4 F4 G4 A♭4 B4 C5 D5 E♭5"
  expect Scale.major.note_name(0) == "G2"
}

test "the steps below middle C are spelled rightly too" {
  lower = Scale.all.map(scale => partner_steps[..10].map(step => scale.note_name(step)).join(" "))
  expect lower == [
    "G2 A2 B2 C3 D3 E3 F3 G3 A3 B3",
    "G2 A2 B♭2 C3 D3 E♭3 F3 G3 A3 B♭3",
    "G2 A♭2 B♭2 C3 D3 E♭3 F3 G3 A♭3 B♭3",
    "G2 A♭2 B2 C3 D3 E♭3 F3 G3 A♭3 B3",
  ]
}

test "pitches are numbered as in MIDI" {
  expect player_steps.map(step => Scale.major.pitch(step))
    == [60, 62, 64, 65, 67, 69, 71, 72, 74, 76]
  expect Scale.minor.pitch(1) == 44
}

test "the staircase is at concert pitch" {
  expect Scale.major.frequency(15).to_fixed(2) == "440.00"
  expect Scale.major.frequency(middle_c).to_fixed(2) == "261.63"
  expect Scale.major.frequency(0).to_fixed(2) == "98.00"
}

test "every step sounds at its pitch, in every scale" {
  semitone = 1.059463094359
  for scale in Scale.all {
    for step in 0..20 {
      var hertz = 55.0  // This is A1, whose pitch is 33.
      for _ in 33..scale.pitch(step) { hertz *= semitone }
      expect (scale.frequency(step) - hertz).abs() < 0.001
    }
  }
}
