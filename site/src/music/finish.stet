// The line that the partner sings with hindsight.
import ./beat { Beat, is_faithful, next_turn }
import ./duet { Song }
import ./judging {
  breaks_from, count, goes_on_from, is_best_after, is_better, is_made_of_choices, is_tastier_at,
  is_worse_by, line_of, spot_on,
}
import ./outlook {
  Flaw, Outlook, adds_up, are_outlooks, flaws, is_ending, is_fewest, is_wise, largest_count,
  outlooks,
}
import ./partner
import ./rulebook { Rulebook }
import ./rules { Rule, Turn, turn_for }
import ./scale { PartnerStep, is_c, partner_steps }

part finish_lemmas

pub fn best_line(song: Song) -> List<Beat> {
  claim never panics
  claim result.size == song.melody.size
  claim every at, beat in result {
    beat.turn == next_turn(song.scale, result.get(at - 1), song.melody[at].step)
      and beat.opening == song.opening_at(at)
  }

  claim every beat in result { is_faithful(beat, song.rulebook.active()) }
  claim is_best_after(song, judging.given_start(song), line_of(result))
  claim every at, beat in result {
    every note, flaw in beat.drawbacks {
      judging.is_drawback(song, line_of(result), at, note, flaw)
    }
  }

  (ranked, ahead) = (song.rulebook.active(), outlooks(song))
  var beats = List<Beat>()
  for at, note in song.melody {
    invariant beats.size == at and are_planned_beats(song, ahead, beats)

    beat = answer(next_turn(song.scale, beats.last(), note.step), ranked, ahead[at])
    beats.push(beat.with_opening(ranked, song.opening_at(at)))
  }

  proof planned_beats_are_best(song, ahead, beats)
  beats
}

spec fn is_planned_answer(beat: Beat, ranked: [Rule], ahead: Outlook) -> Bool {
  opaque

  is_faithful(beat, ranked)
    and (beat.is_asked_for() or is_pick(beat.turn, ranked, ahead, beat.reply))
    and every note, flaw in beat.drawbacks {
      partner.is_choice(beat.turn, ranked, note)
        and is_first_flaw(
          ranked,
          ahead.after(beat.turn, note),
          ahead.after(beat.turn, beat.reply),
          flaw,
        )
    }
}

fn answer(turn: Turn, ranked: [Rule], ahead: Outlook) -> Beat {
  proved require ahead.is_within(ranked, largest_count)
  claim never panics
  claim result.turn == turn and result.opening is none and is_planned_answer(result, ranked, ahead)

  reply = best_choice(turn, ranked, ahead)
  choices = partner.choices(turn, ranked)
  var drawbacks = Map<PartnerStep, Flaw>()
  for at, note in choices {
    invariant drawbacks.size <= at
    invariant every other: PartnerStep {
      drawbacks.has(other)
        == (choices[..at].has(other) and partner.prefers(turn, ranked, other, reply))
    }

    invariant every other, flaw in drawbacks {
      is_first_flaw(ranked, ahead.after(turn, other), ahead.after(turn, reply), flaw)
    }

    if partner.prefers(turn, ranked, note, reply) {
      drawbacks[note] = first_flaw(ranked, ahead.after(turn, note), ahead.after(turn, reply))
    }
  }

  proof partner.a_choice_is_fair(turn, ranked, reply)
  Beat { turn, reply, broken: partner.broken_rules(turn, ranked, reply), drawbacks }
}

// No choice has a better outlook, and of those that tie it's the favorite.
spec fn is_pick(turn: Turn, ranked: [Rule], ahead: Outlook, reply: PartnerStep) -> Bool {
  is_contrary = ranked.has(:contrary)
  is_wise(turn, ranked, ahead, reply) and every other: PartnerStep {
    if partner.is_choice(turn, ranked, other)
        and ahead.after(turn, other) == ahead.after(turn, reply) {
      partner.distaste(turn, is_contrary, reply) <= partner.distaste(turn, is_contrary, other)
    }
  }
}

// The choices all break the same rules, so only what comes after them sets them apart.
fn best_choice(turn: Turn, ranked: [Rule], ahead: Outlook) -> PartnerStep {
  claim never panics
  claim is_pick(turn, ranked, ahead, result)

  (choices, is_contrary) = (partner.choices(turn, ranked), ranked.has(:contrary))
  best =
    choices.min_by(note => (ahead.after(turn, note), partner.distaste(turn, is_contrary, note)))
  best else panic("there's always a choice")
}

spec fn is_first_flaw(ranked: [Rule], worse: [Int], better: [Int], flaw: Flaw) -> Bool {
  worse.size == better.size == ranked.size + 2 and any rank in 0..worse.size {
    flaws(ranked)[rank] == flaw
      and worse[rank] > better[rank]
      and every higher in 0..rank { worse[higher] == better[higher] }
  }
}

// The gravest flaw of which the worse line has more.
fn first_flaw(ranked: [Rule], worse: [Int], better: [Int]) -> Flaw {
  proved require worse.size == better.size == ranked.size + 2, better < worse
  claim never panics
  claim is_first_flaw(ranked, worse, better, result)

  for rank, flaw in flaws(ranked) {
    if worse[rank] > better[rank] { return flaw }
  }

  panic("a note is only passed over for a better line")
}
