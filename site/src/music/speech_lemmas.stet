// The steps of `every_word_is_true`, with a lemma for each kind of sentence.
part of speech

proof fn move_is_true(spot: Spot, beat: Beat) {
  require beat.turn == turn_for(spot), spot.is_legal(beat.reply)
  claim truth.tells_move(spot, beat.reply, describe_move(beat, spot.rulebook.active()))
}

proof fn objection_is_true(spot: Spot, rule: Rule, note: PartnerStep) {
  require spot.breaks(rule, note)
  claim objection(turn_for(spot), rule, note) == truth.offense(spot, rule, note)
}

proof fn wish_is_true(spot: Spot) {
  spec wish = partner.first_wish(turn_for(spot), spot.rulebook.active())
  claim truth.is_dearest(spot, wish)

  partner.distaste_as_promised(spot, wish)
}

proof fn dead_end_is_true(spot: Spot) {
  spec turn = turn_for(spot)
  claim is_out_of_stairs(turn) == (truth.dead_end(spot) is not none)
  claim if truth.dead_end(spot) is some(way) { direction(-turn.player_climb()) == way }
}

proof fn count_is_true(spot: Spot) {
  claim partner.legal_replies(turn_for(spot), spot.rulebook.active()).size
    == partner_steps.count(note => spot.is_legal(note))

  partner.legal_as_promised(spot)
  filter_same(
    partner_steps,
    note => partner.is_legal(turn_for(spot), spot.rulebook.active(), note),
    note => spot.is_legal(note),
  )
}

proof fn hindsight_is_true(spot: Spot, beat: Beat, note: PartnerStep) {
  require beat.turn == turn_for(spot)
  claim hindsight(beat, note) == truth.hindsight(spot, beat, note)
  claim (hindsight(beat, note) is not none) == beat.drawbacks.has(note)
}

proof fn favorite_is_true(spot: Spot, beat: Beat) {
  spec (turn, ranked) = (turn_for(spot), spot.rulebook.active())
  spec favorite = partner.choose_reply(turn, ranked)

  require spot.is_well_answered(beat), not beat.is_asked_for()

  claim spot.is_favorite(favorite)
  claim beat.drawbacks.has(favorite) == (favorite != beat.reply)

  partner.taste_as_promised(spot, favorite)
  partner.choice_as_promised(spot, favorite)
  partner.choices_break_alike(turn, ranked, favorite, beat.reply)
  partner.preference_as_promised(spot, favorite, beat.reply)
}

proof fn reason_is_true(spot: Spot, beat: Beat) {
  spec ranked = spot.rulebook.active()
  spec wish = partner.first_wish(beat.turn, ranked)
  spec favorite = partner.choose_reply(beat.turn, ranked)

  require beat.turn == turn_for(spot), beat.drawbacks.has(favorite) or favorite == beat.reply
  require beat.opening == spot.opening, not beat.is_asked_for(), not spot.has_legal_opening()

  claim give_reason(beat, ranked) == truth.reason(spot, beat, favorite, wish)

  hindsight_is_true(spot, beat, favorite)
  dead_end_is_true(spot)
  count_is_true(spot)
  spec barred = spot.opening else wish
  partner.listed_as_promised(spot, barred)
  prove spot.opening is none or not spot.rules_broken_by(barred).is_empty()
  if spot.rules_broken_by(barred).first() is some(rule) { objection_is_true(spot, rule, barred) }
}

proof fn list_is_true(phrases: [Text]) { claim in_a_list(phrases) == truth.listing(phrases) }

proof fn objections_are_true(spot: Spot, note: PartnerStep) {
  spec broken = spot.rules_broken_by(note)
  claim objections(turn_for(spot), broken, note) == truth.offenses(spot, note)

  prove every rule in broken {
    objection(turn_for(spot), rule, note) == truth.offense(spot, rule, note)
  } by {
    objection_is_true(spot, rule, note)
  }

  prove broken.map(rule => objection(turn_for(spot), rule, note))
    == broken.map(rule => truth.offense(spot, rule, note))
  list_is_true(broken.map(rule => objection(turn_for(spot), rule, note)))
}

proof fn explanation_is_true(spot: Spot, beat: Beat) {
  require beat.turn == turn_for(spot), spot.is_well_answered(beat), not beat.is_asked_for()
  claim truth.explains(spot, beat, explain(beat, spot.rulebook.active()))

  spec favorite = partner.choose_reply(beat.turn, spot.rulebook.active())
  favorite_is_true(spot, beat)
  hindsight_is_true(spot, beat, favorite)
  prove beat.is_cornered() == not spot.is_legal(beat.reply)

  if spot.is_legal(beat.reply) {
    move_is_true(spot, beat)
    wish_is_true(spot)
    reason_is_true(spot, beat)
  } else {
    prove beat.turn.scale == spot.scale
    objections_are_true(spot, beat.reply)
    list_is_true(beat.broken.map(rule => "“{rule.title}”"))
  }

  prove truth.explains_beside(spot, beat, favorite, explain(beat, spot.rulebook.active()))
}

proof fn reply_is_liked_better(spot: Spot, beat: Beat, note: PartnerStep) {
  require spot.is_well_answered(beat),
    not beat.is_asked_for(),
    note != beat.reply,
    spot.is_legal(note),
    not beat.drawbacks.has(note)
  claim spot.prefers(beat.reply, note)
}

proof fn excuse_is_true(spot: Spot, beat: Beat, note: PartnerStep) {
  require beat.turn == turn_for(spot), spot.is_well_answered(beat), note != beat.reply
  claim truth.excuses(spot, beat, note, discuss(beat, spot.rulebook.active(), note))

  prove beat.turn.scale == spot.scale

  hindsight_is_true(spot, beat, note)
  if spot.is_legal(note) and not beat.is_asked_for() and not beat.drawbacks.has(note) {
    reply_is_liked_better(spot, beat, note)
  }

  partner.listed_as_promised(spot, note)
  objections_are_true(spot, note)
}

proof fn measure_is_true(spot: Spot, note: PartnerStep) {
  claim truth.measures(spot, note, measure(turn_for(spot), note))
}
