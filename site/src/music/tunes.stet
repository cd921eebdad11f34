// Well-known melodies, for hearing the duet without playing it.
import ./rhythm { Note, one_beat }
import ./scale { player_steps }

// Each character of `notes` lasts half a beat. A digit is a note of the scale, and a dash holds it.
pub table Tune | title: Str         | notes: Str {
  ode          | "Ode to Joy"       | "3-3-4-5-5-4-3-2-1-1-2-3-3--22---3-3-4-5-5-4-3-2-1-1-2-3-2--11"
  twinkle      | "Twinkle, Twinkle" | "1-1-5-5-6-6-5---4-4-3-3-2-2-1---5-5-4-4-3-3-2---5-5-4-4-3-3-2---1-1-5-5-6-6-5---4-4-3-3-2-2-1"
  carol        | "Joy to the World" | "8--7-65---4-3--2--1---5-6---6-7---7-8"
  saints       | "When the Saints"  | "1345----1345----1345-3-1-3-2----3321--13-5554---345-3-1-2-1"
}

pub fn Tune.melody(self) -> List<Note> {
  var melody = List<Note>(), half_beats = 1
  for mark in @notes.chars {
    if mark.to_digit(10) is some(degree) {
      melody.push(Note { step: player_steps[Int(degree) - 1], delay: half_beats * one_beat / 2 })
      half_beats = 1
    } else {
      half_beats += 1
    }
  }

  melody
}

test "a note waits for as long as the one before it is held" {
  first_notes = Tune.carol.melody()[..4]
  expect first_notes.map(note => note.step) == [17, 16, 15, 14]
  expect first_notes[1..].map(note => note.wait()) == [600ms, 400ms, 200ms]
}

test "every tune can be read, and ends on C" {
  expect each(Tune.all).melody().last()?.step is some(10 | 17)
}
