// The line that the partner sings with hindsight.
import ./duet { Beat, Song, next_turn }
import ./outlook { Outlook, outlooks }
import ./partner
import ./rules { Rule, Turn }

pub fn best_line(song: Song) -> List<Beat> {
  (ranked, ahead) = (song.rulebook.active(), outlooks(song))
  var beats = List<Beat>()
  for at, note in song.melody {
    beats.push(answer(next_turn(song.scale, beats.last(), note.step), ranked, ahead[at]))
  }

  beats
}

// The choices all break the same rules, so only what comes after them sets them apart.
fn answer(turn: Turn, ranked: [Rule], ahead: Outlook) -> Beat {
  (choices, is_contrary) = (partner.choices(turn, ranked), ranked.has(:contrary))
  best =
    choices.min_by(note => (ahead.after(turn, note)[..], partner.distaste(turn, is_contrary, note)))
  reply = best else panic("there's always a choice")
  Beat { turn, reply, broken: partner.broken_rules(turn, ranked, reply) }
}
