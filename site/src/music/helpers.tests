// Tests name notes as in C major, so in a minor scale "E4" stands for E♭4.
import ./scale { Scale, Step }

pub fn step_named(name: Str) -> Step {
  for step in 0..20 {
    if Scale.major.note_name(step) == name { return step }
  }

  panic("there's no {name} on the staircase")
}
