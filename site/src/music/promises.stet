// What README.md promises, worded a second time for claims to use. Nothing here runs. It's written
// in bare notes, and of the code that it judges it only calls Scale.pitch, which has its own
// claims. Keep it that way, or one slip would change both.
import ./scale { Scale, Step }

// Each of these is a count of steps and a count of semitones.
const unison = (0, 0)
const minor_second = (1, 1)
const major_second = (1, 2)
const minor_third = (2, 3)
const major_third = (2, 4)
const perfect_fourth = (3, 5)
const perfect_fifth = (4, 7)
const minor_sixth = (5, 8)
const major_sixth = (5, 9)

// Whether two notes are just this interval apart, with this many octaves added.
spec fn spans(scale: Scale, one: Step, other: Step, interval: (Int, Int), octaves: Int) -> Bool {
  (steps, semitones) = interval
  (one - other).abs() == steps + 7 * octaves
    and (scale.pitch(one) - scale.pitch(other)).abs() == semitones + 12 * octaves
}

// The whole staircase is less than three octaves tall.
spec fn sounds(scale: Scale, one: Step, other: Step, interval: (Int, Int)) -> Bool {
  any octaves in 0..3 { spans(scale, one, other, interval, octaves) }
}

pub spec fn is_bare_fifth(scale: Scale, one: Step, other: Step) -> Bool {
  sounds(scale, one, other, perfect_fifth)
}

pub spec fn is_bare_octave(scale: Scale, one: Step, other: Step) -> Bool {
  sounds(scale, one, other, unison)
}

pub spec fn is_sweet(scale: Scale, one: Step, other: Step) -> Bool {
  any interval in [unison, minor_third, major_third, perfect_fifth, minor_sixth, major_sixth] {
    sounds(scale, one, other, interval)
  }
}

pub spec fn is_plain_move(scale: Scale, from: Step, to: Step) -> Bool {
  any interval in [
    unison,
    minor_second,
    major_second,
    minor_third,
    major_third,
    perfect_fourth,
    perfect_fifth,
  ] {
    spans(scale, from, to, interval, 0)
  }
}
