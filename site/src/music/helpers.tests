// Tests name notes as in C major, so in a minor scale "E4" stands for E♭4.
import ./duet { Song }
import ./rhythm { Note }
import ./rules { Stance, Turn }
import ./scale { Scale, Step }

pub fn step_named(name: Str) -> Step {
  for step in 0..20 {
    if Scale.major.note_name(step) == name { return step }
  }

  panic("there's no {name} on the staircase")
}

pub fn first_turn(player: Str) -> Turn {
  Turn { scale: :major, before: none, player: step_named(player) }
}

pub fn turn_after(player: Str, partner: Str, then: Str, partner_climb: Int = 0) -> Turn {
  before = Stance { player: step_named(player), partner: step_named(partner), partner_climb }
  Turn { scale: :major, before, player: step_named(then) }
}

pub fn melody(names: Str) -> List<Note> {
  names.words().list().map(name => Note { step: step_named(name) })
}

// The partner's notes, by name.
pub fn replies(song: Song) -> Text {
  song.duet().map(beat => song.scale.note_name(beat.reply)).join(" ")
}
