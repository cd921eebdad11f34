// These lemmas carry what partner.stet proves, about a turn and a list of rules, over to the notes
// of a duet and the player's rulebook.
part of partner

pub proof fn legal_as_promised(spot: Spot) {
  claim every note: PartnerStep {
    is_legal(turn_for(spot), spot.rulebook.active(), note) == spot.is_legal(note)
  }

  rules.rules_are_as_promised(spot)
}

pub proof fn listed_as_promised(spot: Spot, note: PartnerStep) {
  spec (turn, book) = (turn_for(spot), spot.rulebook)
  claim broken_rules(turn, book.active(), note) == spot.rules_broken_by(note)

  rules.rules_are_as_promised(spot)
  filter_twice(
    book.ranking,
    rule => book.is_on(rule),
    rule => turn.breaks(rule, note),
    rule => spot.breaks(rule, note),
  )
}

proof fn filter_twice(
  listed: [Rule],
  first: fn(Rule) -> Bool,
  second: fn(Rule) -> Bool,
  both: fn(Rule) -> Bool,
) {
  require every rule: Rule { both(rule) == (first(rule) and second(rule)) }
  claim listed.filter(first).filter(second) == listed.filter(both)
}

pub proof fn opposite_as_promised(spot: Spot, reply: PartnerStep) {
  require is_contrary_if_it_can_be(turn_for(spot), spot.rulebook.active(), reply)
  claim spot.is_opposite_if_it_can_be(reply)

  rules.rules_are_as_promised(spot)
  legal_as_promised(spot)
}

pub proof fn lowest_as_promised(spot: Spot, reply: PartnerStep) {
  require yields_least(turn_for(spot), spot.rulebook.active(), reply)
  claim spot.gives_up_the_lowest(reply)

  prove every rule: Rule {
    every other: PartnerStep {
      if spot.breaks(rule, reply) and not spot.breaks(rule, other) {
        spot.costs_more(other, rule, reply)
      }
    }
  } by {
    excused_as_promised(spot, reply, rule, other)
  }
}

proof fn excused_as_promised(spot: Spot, reply: PartnerStep, rule: Rule, other: PartnerStep) {
  spec turn = turn_for(spot)
  spec ranked = spot.rulebook.active()

  require yields_least(turn, ranked, reply), spot.breaks(rule, reply), not spot.breaks(rule, other)

  claim spot.costs_more(other, rule, reply)

  rules.rules_are_as_promised(spot)
  if ranked.find(rule) is some(rank) {
    prove is_kept_or_excused(turn, ranked, rank, reply)
    prove gives_up_more(turn, ranked, rank, other, reply)
  }
}

pub proof fn taste_as_promised(spot: Spot, reply: PartnerStep) {
  require is_best_of_equals(turn_for(spot), spot.rulebook.active(), reply)
  claim spot.is_to_its_taste(reply)

  rules.rules_are_as_promised(spot)
  distaste_as_promised(spot, reply)
}

pub proof fn distaste_as_promised(spot: Spot, one: PartnerStep) {
  spec (turn, is_contrary) = (turn_for(spot), spot.rulebook.is_on(:contrary))
  claim every other: PartnerStep {
    if other != one and distaste(turn, is_contrary, one) <= distaste(turn, is_contrary, other) {
      spot.prefers(one, other)
    }
  }
}

pub proof fn choices_break_alike(turn: Turn, ranked: [Rule], one: PartnerStep, other: PartnerStep) {
  require is_choice(turn, ranked, one), is_choice(turn, ranked, other)
  claim breaks_alike(turn, ranked, ranked.size, one, other)

  prove finalists(turn, ranked).has(one) and finalists(turn, ranked).has(other)
}

pub proof fn a_choice_is_fair(turn: Turn, ranked: [Rule], reply: PartnerStep) {
  require is_choice(turn, ranked, reply)
  claim yields_least(turn, ranked, reply) and is_contrary_if_it_can_be(turn, ranked, reply)
  claim if any other: PartnerStep { is_legal(turn, ranked, other) } {
    is_legal(turn, ranked, reply)
  }
}

pub proof fn choice_as_promised(spot: Spot, note: PartnerStep) {
  spec (turn, ranked) = (turn_for(spot), spot.rulebook.active())
  claim is_choice(turn, ranked, note) == spot.is_choice(note)

  rules.rules_are_as_promised(spot)
  prove every other: PartnerStep {
    yields_least(turn, ranked, other) == spot.gives_up_the_lowest(other)
  } by {
    if yields_least(turn, ranked, other) { lowest_as_promised(spot, other) }
    if spot.gives_up_the_lowest(other) { lowest_yields_least(spot, other) }
  }
}

proof fn lowest_yields_least(spot: Spot, reply: PartnerStep) {
  require spot.gives_up_the_lowest(reply)
  claim yields_least(turn_for(spot), spot.rulebook.active(), reply)

  spec (turn, ranked) = (turn_for(spot), spot.rulebook.active())
  prove every rank in 0..ranked.size {
    every other: PartnerStep {
      if turn.breaks(ranked[rank], reply) and not turn.breaks(ranked[rank], other) {
        gives_up_more(turn, ranked, rank, other, reply)
      }
    }
  } by {
    rules.rules_are_as_promised(spot)
    prove spot.breaks(ranked[rank], reply) and not spot.breaks(ranked[rank], other)
    prove spot.costs_more(other, ranked[rank], reply)
  }
}

// Of how it came to its last note, only the step that it owes makes a difference.
pub proof fn same_choices(turn: Turn, other: Turn, ranked: [Rule]) {
  require turn.scale == other.scale, turn.player == other.player
  require turn.before?.player == other.before?.player, turn.before?.partner == other.before?.partner
  require turn.owed_climb() == other.owed_climb()
  claim every rule: Rule {
    every note: PartnerStep { turn.breaks(rule, note) == other.breaks(rule, note) }
  }

  claim every note: PartnerStep {
    is_choice(turn, ranked, note) == is_choice(other, ranked, note)
  }

  prove every rule: Rule {
    every note: PartnerStep { turn.breaks(rule, note) == other.breaks(rule, note) }
  }

  prove every note: PartnerStep { turn.motion(note) == other.motion(note) }
  prove every note: PartnerStep {
    yields_least(turn, ranked, note) == yields_least(other, ranked, note)
  }
}

pub proof fn preference_as_promised(spot: Spot, one: PartnerStep, other: PartnerStep) {
  claim prefers(turn_for(spot), spot.rulebook.active(), one, other) == spot.prefers(one, other)

  distaste_as_promised(spot, one)
}
