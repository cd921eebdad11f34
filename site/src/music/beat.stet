// One beat of a duet, and how the partner answers a note when it doesn't know the next.
import ./outlook { Flaw }
import ./partner
import ./rules { Rule, Stance, Turn }
import ./scale { PartnerStep, PlayerStep, Scale }

// One note from each voice. `broken` has the rules that the reply breaks, with the highest first.
pub data Beat {
  turn: Turn,
  reply: PartnerStep,
  broken: List<Rule>,

  // The choices that the partner would have preferred, each with why it was passed over. Only a
  // finished line has any.
  drawbacks: Map<PartnerStep, Flaw> = Map(),

  // At the first beat, the song's opening. It's the reply too, unless a rule bars it.
  opening: PartnerStep? = none,
}

pub fn Beat.is_cornered(self) -> Bool { not @broken.is_empty() }

pub fn Beat.is_asked_for(self) -> Bool { @opening == @reply }

pub fn Beat.stance(self) -> Stance { @turn.stance_after(@reply) }

// The turn in which the player answers `last` with `player`.
pub fn next_turn(scale: Scale, last: read Beat?, player: PlayerStep) -> Turn {
  Turn { scale, before: last.map(beat => beat.stance()), player }
}

pub fn answer(turn: Turn, ranked: [Rule]) -> Beat {
  claim result.turn == turn and result.opening is none and is_faithful(result, ranked)
  claim partner.is_best_of_equals(turn, ranked, result.reply) and result.drawbacks.is_empty()

  reply = partner.choose_reply(turn, ranked)
  prove every note: PartnerStep {
    if partner.is_choice(turn, ranked, note) { not partner.prefers(turn, ranked, note, reply) }
  } by {
    partner.choices_break_alike(turn, ranked, note, reply)
  }

  Beat { turn, reply, broken: partner.broken_rules(turn, ranked, reply) }
}

// An opening outranks the partner's own choice, but never a rule.
pub fn Beat.with_opening(take self, ranked: [Rule], opening: PartnerStep?) -> Beat {
  proved require opening is none or @turn.before is none
  proved require @opening is none, is_faithful(self, ranked)
  claim result.turn == @turn and result.opening == opening and is_faithful(result, ranked)
  claim if result.is_asked_for() {
    result.drawbacks.is_empty()
  } else {
    identical(result, Beat { ..self, opening })
  }

  if opening is some(reply) and partner.is_legal(@turn, ranked, reply) {
    return Beat { turn: @turn, reply, broken: [], opening }
  }

  Beat { ..self, opening }
}

// The reply is one that the rules leave, and all that the beat records about it is so.
pub spec fn is_faithful(beat: Beat, ranked: [Rule]) -> Bool {
  opaque

  has_legal_reply = any reply: PartnerStep { partner.is_legal(beat.turn, ranked, reply) }
  beat.is_cornered() != has_legal_reply
    and partner.yields_least(beat.turn, ranked, beat.reply)
    and partner.is_contrary_if_it_can_be(beat.turn, ranked, beat.reply)
    and partner.is_choice(beat.turn, ranked, beat.reply)
    and beat.is_asked_for()
      == (beat.opening is some(opening) and partner.is_legal(beat.turn, ranked, opening))
    and every note: PartnerStep {
      beat.drawbacks.has(note)
        == (not beat.is_asked_for()
          and partner.is_choice(beat.turn, ranked, note)
          and partner.prefers(beat.turn, ranked, note, beat.reply))
    }
    and beat.broken == partner.broken_rules(beat.turn, ranked, beat.reply)
    and every rule: Rule {
      beat.broken.has(rule) == (ranked.has(rule) and beat.turn.breaks(rule, beat.reply))
    }
}
