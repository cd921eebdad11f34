import ./helpers { step_named }

fn interval(scale: Scale, low: Str, high: Str) -> Interval {
  Interval.between(scale, step_named(low), step_named(high))
}

test "an interval is counted in steps and in semitones, either way up" {
  expect interval(:major, "C3", "E4") == Interval { steps: 9, semitones: 16 }
  expect interval(:minor, "E4", "C3") == Interval { steps: 9, semitones: 15 }
}

test "four steps aren't always a fifth" {
  expect interval(:major, "C4", "G4").is_fifth() and interval(:major, "C3", "G4").is_fifth()
  tritone = interval(:major, "B3", "F4")
  expect not tritone.is_fifth() and not tritone.is_consonant() and not tritone.is_singable()
}

test "the same semitones can be sweet or sour, depending on the steps" {
  sixth = interval(:harmonic, "C4", "A4")
  augmented_fifth = interval(:harmonic, "E4", "B4")
  expect sixth.semitones == 8 and augmented_fifth.semitones == 8
  expect sixth.is_consonant() and not augmented_fifth.is_consonant()
  expect interval(:harmonic, "C4", "E4").is_singable()
  expect not interval(:harmonic, "A4", "B4").is_singable()
}

test "intervals have their usual names" {
  expect interval(:major, "C4", "C4").full_name() == "a perfect unison"
  expect interval(:major, "E4", "F4").full_name() == "a minor second"
  expect interval(:major, "F4", "B4").full_name() == "an augmented fourth"
  expect interval(:major, "B3", "F4").full_name() == "a diminished fifth"
  expect interval(:harmonic, "B3", "A4").full_name() == "a diminished seventh"
  expect interval(:major, "C3", "C4").full_name() == "a perfect octave"
  expect interval(:major, "C3", "C5").full_name() == "two octaves"
  expect interval(:major, "C3", "E4").full_name() == "a major third plus an octave"
  expect interval(:minor, "G2", "E5").full_name() == "a minor sixth plus two octaves"
}

// Every interval up to an octave that any of the four scales has.
table textbook_name(steps: Int, semitones: Int) -> Str {
  0 | 0  => "a perfect unison"
  1 | 1  => "a minor second"
  1 | 2  => "a major second"
  1 | 3  => "an augmented second"
  2 | 3  => "a minor third"
  2 | 4  => "a major third"
  3 | 4  => "a diminished fourth"
  3 | 5  => "a perfect fourth"
  3 | 6  => "an augmented fourth"
  4 | 6  => "a diminished fifth"
  4 | 7  => "a perfect fifth"
  4 | 8  => "an augmented fifth"
  5 | 8  => "a minor sixth"
  5 | 9  => "a major sixth"
  6 | 9  => "a diminished seventh"
  6 | 10 => "a minor seventh"
  6 | 11 => "a major seventh"
  7 | 12 => "a perfect octave"
  _ | _  => "not in the textbook"
}

test "every pair of notes in every scale has its textbook name and figure" {
  for scale in Scale.all {
    for low in 0..20 {
      for high in low..20 {
        var steps = high - low, semitones = scale.pitch(high) - scale.pitch(low), octaves = 0
        while steps > 7 {
          (steps, semitones, octaves) = (steps - 7, semitones - 12, octaves + 1)
        }

        name = textbook_name(steps, semitones)
        full_name = if name == "a perfect octave" {
          Text(["a perfect octave", "two octaves"][octaves])
        } else {
          name + ["", " plus an octave", " plus two octaves"][octaves]
        }

        for it in [Interval.between(scale, low, high), Interval.between(scale, high, low)] {
          expect it.short_name() == name and it.figure() == steps + 1
          expect it.full_name() == full_name
          expect it.full_name().split_text("octave").list().size <= 2
        }
      }
    }
  }
}

test "every interval is judged as its name says" {
  for scale in Scale.all {
    for one in 0..20 {
      for other in 0..20 {
        it = Interval.between(scale, one, other)
        name = it.short_name()
        expect it.is_fifth() == (name == "a perfect fifth")
        expect it.is_octave() == (name is "a perfect unison" | "a perfect octave")
        is_sweet = name is "a major third" | "a minor third" | "a major sixth" | "a minor sixth"
        expect it.is_consonant() == (is_sweet or it.is_fifth() or it.is_octave())
      }
    }
  }
}
