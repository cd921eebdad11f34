// The line that the partner sings with hindsight.
import ./duet { Beat, Song, next_turn }
import ./outlook { Flaw, Outlook, flaws, outlooks }
import ./partner
import ./rules { Rule, Turn }
import ./scale { PartnerStep }

pub fn best_line(song: Song) -> List<Beat> {
  (ranked, ahead) = (song.rulebook.active(), outlooks(song))
  var beats = List<Beat>()
  for at, note in song.melody {
    beats.push(answer(next_turn(song.scale, beats.last(), note.step), ranked, ahead[at]))
  }

  beats
}

// The choices all break the same rules, so only what comes after them sets them apart.
fn answer(turn: Turn, ranked: [Rule], ahead: Outlook) -> Beat {
  (choices, is_contrary) = (partner.choices(turn, ranked), ranked.has(:contrary))
  best =
    choices.min_by(note => (ahead.after(turn, note), partner.distaste(turn, is_contrary, note)))
  reply = best else panic("there's always a choice")
  var drawbacks = Map<PartnerStep, Flaw>()
  for note in choices {
    if partner.distaste(turn, is_contrary, note) < partner.distaste(turn, is_contrary, reply) {
      drawbacks[note] = first_flaw(ranked, ahead.after(turn, note), ahead.after(turn, reply))
    }
  }

  Beat { turn, reply, broken: partner.broken_rules(turn, ranked, reply), drawbacks }
}

// The gravest flaw of which the worse line has more.
fn first_flaw(ranked: [Rule], worse: [Int], better: [Int]) -> Flaw {
  for rank, flaw in flaws(ranked) {
    if worse[rank] > better[rank] { return flaw }
  }

  panic("a note is only passed over for a better line")
}
