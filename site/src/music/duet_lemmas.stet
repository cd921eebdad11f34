// What follows from the claims of `Song.duet`, and the steps that those claims need.
part of duet

// Finishing changes nothing that the improvised duet is made from.
pub proof fn finish_off_gives_back_the_duet(song: Song) {
  spec unfinished = Song { ..song, is_finished: false }
  claim unfinished.duet() == Song { ..song, is_finished: true }.improvised()
}

// No melody can force the partner into these corners, whatever the ranking.
pub proof fn some_corners_are_impossible(song: Song, at: Int) {
  require 0 <= at < song.melody.size

  spec (beats, book) = (song.duet(), song.rulebook)

  // It's never cornered on the first note, and no opening can make it break a rule there.
  claim if at == 0 { not beats[at].is_cornered() }
  claim if at == 0 { spot_at(song, beats, at).is_legal(beats[at].reply) }

  // The highest active rule is never broken.
  claim every rule in beats[at].broken {
    any higher: Rule { book.is_on(higher) and book.outranks(higher, rule) }
  } by {
    only_a_higher_rule_can_force(spot_at(song, beats, at), beats[at].reply, rule)
  }

  if at == 0 { first_note_can_be_legal(spot_at(song, beats, at)) }
}

proof fn first_note_can_be_legal(spot: Spot) {
  require spot.last is none
  claim any note: PartnerStep { spot.is_legal(note) }
}

proof fn only_a_higher_rule_can_force(spot: Spot, reply: PartnerStep, rule: Rule) {
  require spot.gives_up_the_lowest(reply), spot.breaks(rule, reply)
  claim any higher: Rule {
    spot.rulebook.is_on(higher) and spot.rulebook.outranks(higher, rule)
  }

  prove any note: PartnerStep { not spot.offends(rule, note) }
}

spec fn is_answer_at(spot: Spot, beat: Beat) -> Bool {
  beat.turn == turn_for(spot)
    and beat.opening == spot.opening
    and is_faithful(beat, spot.rulebook.active())
}

proof fn answer_is_as_promised(spot: Spot, beat: Beat) {
  require is_answer_at(spot, beat)
  claim spot.is_well_answered(beat)

  partner.legal_as_promised(spot)
  partner.lowest_as_promised(spot, beat.reply)
  partner.opposite_as_promised(spot, beat.reply)
  partner.choice_as_promised(spot, beat.reply)
  prove every note: PartnerStep {
    beat.drawbacks.has(note)
      == (not spot.has_legal_opening() and spot.is_choice(note) and spot.prefers(note, beat.reply))
  } by {
    partner.choice_as_promised(spot, note)
    partner.preference_as_promised(spot, note, beat.reply)
  }

  partner.listed_as_promised(spot, beat.reply)
}
