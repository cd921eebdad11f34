// A song is what the player chose, and a duet is what comes of it. The partner's notes are never
// stored, so when a rule changes they can't be left over from the old one.
import ./beat { Beat, answer, is_faithful, next_turn }
import ./finish
import ./judging
import ./partner
import ./promises { Spot, spot_at }
import ./rhythm { Note }
import ./rulebook { Rulebook }
import ./rules { Rule, turn_for }
import ./scale { PartnerStep, Scale }

part duet_lemmas

pub data Song {
  scale: Scale = :major,
  rulebook: Rulebook = Rulebook(),
  melody: List<Note> = [],
  is_finished: Bool = false,

  // The note that the player has asked the partner to begin on. It's kept even while a rule bars
  // it.
  opening: PartnerStep? = none,
}

// A new melody isn't finished and has no opening, even if it has the same notes.
pub fn Song.with_melody(take self, take melody: List<Note>) -> Song {
  Song { ..self, melody, is_finished: false, opening: none }
}

pub fn Song.add_note(edit self, note: Note) {
  @melody.push(note)
  @is_finished = false
}

// Only the first beat has one.
pub fn Song.opening_at(self, at: Int) -> PartnerStep? {
  if at == 0 { @opening } else { none }
}

pub fn Song.duet(self) -> List<Beat> {
  claim never panics
  claim terminates

  // Every note has a reply, which is judged by where the two really stood a beat earlier.
  claim result.size == @melody.size
  claim every at, beat in result {
    beat.turn == next_turn(@scale, result.get(at - 1), @melody[at].step)
  }

  // A beat is cornered just when no note was legal, and names just the active rules that it breaks,
  // in terms of the notes that the duet really has and the player's ranking.
  claim every at, beat in result { is_answer_at(spot_at(self, result, at), beat) }
  claim every at, beat in result { spot_at(self, result, at).is_well_answered(beat) } by {
    answer_is_as_promised(spot_at(self, result, at), beat)
  }

  // It begins on the opening just when no rule bars that.
  claim if @opening is some(note) and result.first() is some(first) {
    spot = spot_at(self, result, 0)
    (first.reply == note) == spot.is_legal(note)
  }

  // Until it's finished, each other reply is the favorite among those that the rules leave.
  claim if not @is_finished {
    every at, beat in result {
      spot_at(self, result, at).has_legal_opening()
        or spot_at(self, result, at).is_to_its_taste(beat.reply)
    }
  }

  // Once it's finished, the line is made of choices, and is better than every other that is.
  claim if @is_finished {
    judging.is_best_after(self, judging.given_start(self), judging.line_of(result))
  }

  // Each reason for passing over a note is the first way in which that note's best line is worse.
  claim every at, beat in result {
    every note, flaw in beat.drawbacks {
      judging.is_drawback(self, judging.line_of(result), at, note, flaw)
    }
  }

  if @is_finished { finish.best_line(self) } else { @improvised() }
}

// The duet in which the partner answers each note without knowing the next.
pub fn Song.improvised(self) -> List<Beat> {
  claim never panics
  claim result.size == @melody.size
  claim every at, beat in result {
    beat.turn == next_turn(@scale, result.get(at - 1), @melody[at].step)
  }

  claim every beat in result {
    is_faithful(beat, @rulebook.active()) and beat.drawbacks.is_empty()
  }

  claim every beat in result {
    beat.is_asked_for() or partner.is_best_of_equals(beat.turn, @rulebook.active(), beat.reply)
  }

  claim every at, beat in result { is_answer_at(spot_at(self, result, at), beat) }
  claim every at, beat in result {
    spot_at(self, result, at).has_legal_opening()
      or spot_at(self, result, at).is_to_its_taste(beat.reply)
  } by {
    partner.legal_as_promised(spot_at(self, result, at))
    if not beat.is_asked_for() {
      partner.taste_as_promised(spot_at(self, result, at), beat.reply)
    }
  }

  ranked = @rulebook.active()
  var beats = List<Beat>()
  for at, note in @melody {
    beat = answer(next_turn(@scale, beats.last(), note.step), ranked)
    beats.push(beat.with_opening(ranked, @opening_at(at)))
  }

  beats
}
