// Why a line is the best of all, if each of its notes is picked by the outlook at its beat.
part of finish

spec fn turn_on(song: Song, line: [PartnerStep], at: Int) -> Turn {
  require 0 <= at < song.melody.size

  turn_for(spot_on(song, line, at))
}

// Each note from this beat onward is the one that `answer` picks.
spec fn is_planned(song: Song, ahead: [Outlook], line: [PartnerStep], from: Int) -> Bool {
  0 <= from and line.size == ahead.size == song.melody.size and every at in from..line.size {
    is_pick(turn_on(song, line, at), song.rulebook.active(), ahead[at], line[at])
  }
}

// The line's ending and its breaks from this beat onward, counted as an outlook counts them.
spec fn rest(song: Song, line: [PartnerStep], from: Int) -> [Int] {
  opaque
  spec ranked = song.rulebook.active()
  claim result.size == ranked.size + 2
  claim every number in result { 0 <= number <= song.melody.size + 1 }
  claim every rank, rule in ranked { result[rank] == breaks_from(song, line, rule, from) }
  claim result[ranked.size] == Int(not judging.ends_on_c(song, line))
  claim result[ranked.size + 1] == Int(not judging.steps_to_last_c(song, line))

  song.rulebook.active().map(rule => breaks_from(song, line, rule, from))
    + [Int(not judging.ends_on_c(song, line)), Int(not judging.steps_to_last_c(song, line))]
}

proof fn same_spot(song: Song, line: [PartnerStep], other: [PartnerStep], at: Int) {
  require 0 <= at < song.melody.size, at <= line.size, at <= other.size, line[..at] == other[..at]
  claim identical(spot_on(song, line, at), spot_on(song, other, at))
}

proof fn choice_at(song: Song, line: [PartnerStep], at: Int, note: PartnerStep) {
  require 0 <= at < song.melody.size
  claim partner.is_choice(turn_on(song, line, at), song.rulebook.active(), note)
    == spot_on(song, line, at).is_choice(note)

  partner.choice_as_promised(spot_on(song, line, at), note)
}

proof fn rest_adds_up(song: Song, line: [PartnerStep], at: Int) {
  require line.size == song.melody.size, 0 <= at < line.size

  spec ranked = song.rulebook.active()
  claim adds_up(
    turn_on(song, line, at),
    ranked,
    line[at],
    rest(song, line, at + 1),
    rest(song, line, at),
  )

  spec spot = spot_on(song, line, at)
  rules.rules_are_as_promised(spot)
}

// Adding the same breaks to two lists leaves them in the same order.
proof fn adding_keeps_order(
  turn: Turn,
  ranked: [Rule],
  one: PartnerStep,
  one_later: [Int],
  one_sum: [Int],
  other: PartnerStep,
  other_later: [Int],
  other_sum: [Int],
) {
  require partner.is_choice(turn, ranked, one), partner.is_choice(turn, ranked, other)
  require adds_up(turn, ranked, one, one_later, one_sum),
    adds_up(turn, ranked, other, other_later, other_sum)
  require one_later.size == other_later.size, one_later <= other_later
  claim one_sum <= other_sum
  claim if one_later == other_later { one_sum == other_sum }

  partner.choices_break_alike(turn, ranked, one, other)
}

// No line of choices does better than the outlook foresaw, and a planned one does just as well.
proof fn outlook_comes_true(song: Song, ahead: [Outlook], line: [PartnerStep], at: Int) {
  require are_outlooks(song, ahead), is_made_of_choices(song, line), 0 <= at < line.size
  decreases line.size - at

  spec foreseen = ahead[at].after(turn_on(song, line, at), line[at])
  claim foreseen <= rest(song, line, at + 1)
  claim if is_planned(song, ahead, line, at + 1) { foreseen == rest(song, line, at + 1) }

  spec stance = turn_on(song, line, at).stance_after(line[at])
  outlook.foreseen_from(song, ahead, at, stance)

  // At the last beat, the outlook is just the line's ending.
  if at + 1 < line.size {
    outlook_comes_true(song, ahead, line, at + 1)
    rest_adds_up(song, line, at + 1)
    choice_at(song, line, at + 1, line[at + 1])
    fewest_is_a_bound(
      turn_on(song, line, at + 1),
      song.rulebook.active(),
      ahead[at + 1],
      foreseen,
      line[at + 1],
      rest(song, line, at + 2),
      rest(song, line, at + 1),
    )
  }
}

proof fn fewest_is_a_bound(
  turn: Turn,
  ranked: [Rule],
  ahead: Outlook,
  fewest: [Int],
  reply: PartnerStep,
  later: [Int],
  sum: [Int],
) {
  require is_fewest(turn, ranked, ahead, fewest), fewest.size == later.size
  require partner.is_choice(turn, ranked, reply), adds_up(turn, ranked, reply, later, sum)
  require ahead.after(turn, reply) <= later
  claim fewest <= sum
  claim if is_pick(turn, ranked, ahead, reply) and ahead.after(turn, reply) == later {
    fewest == sum
  }

  spec is_tight = is_pick(turn, ranked, ahead, reply) and ahead.after(turn, reply) == later
  prove every best: PartnerStep {
    if is_wise(turn, ranked, ahead, best)
        and adds_up(turn, ranked, best, ahead.after(turn, best), fewest) {
      fewest <= sum and (fewest == sum or not is_tight)
    }
  } by {
    prove ahead.after(turn, best) <= ahead.after(turn, reply)
    adding_keeps_order(turn, ranked, best, ahead.after(turn, best), fewest, reply, later, sum)
  }
}

// Two lines of choices that agree before a beat have the same breaks up to it, and at it too.
spec fn agree_before(song: Song, line: [PartnerStep], other: [PartnerStep], at: Int) -> Bool {
  is_made_of_choices(song, line)
    and is_made_of_choices(song, other)
    and 0 <= at < line.size
    and line[..at] == other[..at]
}

proof fn same_breaks_at(
  song: Song,
  line: [PartnerStep],
  other: [PartnerStep],
  at: Int,
  rule: Rule,
) {
  require agree_before(song, line, other, at)
  claim spot_on(song, line, at).breaks(rule, line[at])
    == spot_on(song, other, at).breaks(rule, other[at])

  spec (spot, ranked) = (spot_on(song, line, at), song.rulebook.active())
  prove identical(spot.rulebook, song.rulebook)
  same_spot(song, line, other, at)
  choice_at(song, line, at, other[at])
  partner.choices_break_alike(turn_for(spot), ranked, line[at], other[at])
  rules.rules_are_as_promised(spot)
}

proof fn only_later_breaks_differ(
  song: Song,
  line: [PartnerStep],
  other: [PartnerStep],
  at: Int,
  rule: Rule,
) {
  require agree_before(song, line, other, at)
  decreases at
  claim count(song, line, :breaks(rule)) - count(song, other, :breaks(rule))
    == breaks_from(song, line, rule, at + 1) - breaks_from(song, other, rule, at + 1)

  same_breaks_at(song, line, other, at, rule)
  if at > 0 { only_later_breaks_differ(song, line, other, at - 1, rule) }
}

proof fn idle_rule_is_kept(song: Song, line: [PartnerStep], rule: Rule, at: Int) {
  require not song.rulebook.is_on(rule)
  decreases line.size - at
  claim breaks_from(song, line, rule, at) == 0

  if 0 <= at < min(line.size, song.melody.size) { idle_rule_is_kept(song, line, rule, at + 1) }
}

// Two such lines differ in each flaw by just as much as their rests do.
proof fn counts_follow_rests(song: Song, line: [PartnerStep], other: [PartnerStep], at: Int) {
  require agree_before(song, line, other, at)

  spec listed = flaws(song.rulebook.active())
  claim every rank, flaw in listed {
    count(song, line, flaw) - count(song, other, flaw)
      == rest(song, line, at + 1)[rank] - rest(song, other, at + 1)[rank]
  } by {
    if flaw is :breaks(rule) { only_later_breaks_differ(song, line, other, at, rule) }
  }

  claim every flaw: Flaw {
    listed.has(flaw) or count(song, line, flaw) == count(song, other, flaw)
  } by {
    if flaw is :breaks(rule) {
      if not song.rulebook.is_on(rule) {
        idle_rule_is_kept(song, line, rule, 0)
        idle_rule_is_kept(song, other, rule, 0)
      }
    }
  }
}

proof fn flaws_are_in_order(book: Rulebook) {
  spec listed = flaws(book.active())
  claim every rank, flaw in listed {
    every other_rank, other in listed {
      judging.is_graver(book, flaw, other) == (rank < other_rank)
    }
  }
}

proof fn worse_rest_is_worse(
  song: Song,
  line: [PartnerStep],
  other: [PartnerStep],
  at: Int,
  flaw: Flaw,
) {
  require agree_before(song, line, other, at)
  require is_first_flaw(
    song.rulebook.active(),
    rest(song, line, at + 1),
    rest(song, other, at + 1),
    flaw,
  )
  claim is_worse_by(song, line, other, flaw)

  counts_follow_rests(song, line, other, at)
  flaws_are_in_order(song.rulebook)
}

proof fn better_is_one_way(song: Song, line: [PartnerStep], other: [PartnerStep]) {
  require is_better(song, line, other)
  claim not is_better(song, other, line)
}

// A planned line beats one that parts from it at this beat.
proof fn pick_wins(
  song: Song,
  ahead: [Outlook],
  line: [PartnerStep],
  other: [PartnerStep],
  at: Int,
) {
  require are_outlooks(song, ahead), agree_before(song, line, other, at)
  require is_planned(song, ahead, line, at), line[at] != other[at]
  claim is_better(song, line, other)

  spec (spot, ranked) = (spot_on(song, line, at), song.rulebook.active())
  spec (turn, ours, theirs) = (turn_for(spot), rest(song, line, at + 1), rest(song, other, at + 1))
  same_spot(song, line, other, at)
  choice_at(song, line, at, other[at])
  outlook_comes_true(song, ahead, line, at)
  outlook_comes_true(song, ahead, other, at)
  prove is_pick(turn, ranked, ahead[at], line[at])
  prove ours == ahead[at].after(turn, line[at])
  prove ours <= ahead[at].after(turn, other[at]) <= theirs
  if ours == theirs {
    counts_follow_rests(song, line, other, at)
    prove every flaw: Flaw { count(song, line, flaw) == count(song, other, flaw) }
    partner.distaste_as_promised(spot, line[at])

    // The flaws are tied, so taste decides.
    prove is_tastier_at(song, line, other, at)
  } else {
    prove any flaw: Flaw { is_first_flaw(ranked, theirs, ours, flaw) } by {
      some_flaw_is_first(ranked, theirs, ours)
    }

    prove every flaw: Flaw {
      if is_first_flaw(ranked, theirs, ours, flaw) { is_better(song, line, other) }
    } by {
      worse_rest_is_worse(song, other, line, at, flaw)
    }
  }
}

proof fn some_flaw_is_first(ranked: [Rule], worse: [Int], better: [Int]) {
  require worse.size == better.size == ranked.size + 2, better < worse
  claim any flaw: Flaw { is_first_flaw(ranked, worse, better, flaw) }
}

proof fn planned_wins(
  song: Song,
  ahead: [Outlook],
  line: [PartnerStep],
  other: [PartnerStep],
  from: Int,
) {
  require are_outlooks(song, ahead), is_made_of_choices(song, line), is_made_of_choices(song, other)
  require is_planned(song, ahead, line, from),
    from <= line.size,
    line[..from] == other[..from],
    line != other
  decreases line.size - from
  claim is_better(song, line, other)

  if line[from] == other[from] {
    planned_wins(song, ahead, line, other, from + 1)
  } else {
    pick_wins(song, ahead, line, other, from)
  }
}

proof fn planned_is_best(song: Song, ahead: [Outlook], start: [PartnerStep], line: [PartnerStep]) {
  require are_outlooks(song, ahead),
    goes_on_from(song, start, line),
    is_planned(song, ahead, line, start.size)
  claim is_best_after(song, start, line)

  prove every other: List<PartnerStep> {
    if goes_on_from(song, start, other) and other != line {
      is_better(song, line, other) and not is_better(song, other, line)
    }
  } by {
    planned_wins(song, ahead, line, other, start.size)
    better_is_one_way(song, line, other)
  }
}

// Goes on from these first notes as `best_line` would.
spec fn completed(song: Song, ahead: [Outlook], start: [PartnerStep]) -> [PartnerStep] {
  require ahead.size == song.melody.size
  decreases ahead.size - start.size

  at = start.size
  if at >= ahead.size { return start }
  completed(
    song,
    ahead,
    start + [pick(turn_on(song, start, at), song.rulebook.active(), ahead[at])],
  )
}

spec fn pick(turn: Turn, ranked: [Rule], ahead: Outlook) -> PartnerStep {
  opaque

  partner_steps.first_where(note => is_pick(turn, ranked, ahead, note)) else 0
}

proof fn there_is_a_pick(turn: Turn, ranked: [Rule], ahead: Outlook) {
  claim is_pick(turn, ranked, ahead, pick(turn, ranked, ahead))

  prove is_pick(turn, ranked, ahead, best_choice(turn, ranked, ahead))
}

proof fn completed_is_planned(song: Song, ahead: [Outlook], start: [PartnerStep]) {
  require ahead.size == song.melody.size, start.size <= ahead.size
  decreases ahead.size - start.size

  spec line = completed(song, ahead, start)
  claim is_planned(song, ahead, line, start.size) and line[..start.size] == start

  spec at = start.size
  if at < ahead.size {
    spec (turn, ranked) = (turn_on(song, start, at), song.rulebook.active())
    spec longer = start + [pick(turn, ranked, ahead[at])]
    there_is_a_pick(turn, ranked, ahead[at])
    completed_is_planned(song, ahead, longer)
    same_spot(song, line, start, at)
  }
}

proof fn planned_is_made_of_choices(song: Song, ahead: [Outlook], line: [PartnerStep], from: Int) {
  require is_planned(song, ahead, line, from), from <= line.size
  require every at in 0..from { spot_on(song, line, at).is_choice(line[at]) }
  claim is_made_of_choices(song, line)

  prove every at in from..line.size { spot_on(song, line, at).is_choice(line[at]) } by {
    choice_at(song, line, at, line[at])
  }
}

proof fn drawback_is_real(
  song: Song,
  ahead: [Outlook],
  line: [PartnerStep],
  at: Int,
  note: PartnerStep,
  flaw: Flaw,
) {
  require are_outlooks(song, ahead),
    is_made_of_choices(song, line),
    is_planned(song, ahead, line, at)
  require 0 <= at < line.size

  spec (turn, ranked) = (turn_on(song, line, at), song.rulebook.active())

  require partner.is_choice(turn, ranked, note)
  require is_first_flaw(ranked, ahead[at].after(turn, note), ahead[at].after(turn, line[at]), flaw)

  claim judging.is_drawback(song, line, at, note, flaw)

  spec start = line[..at] + [note]
  spec rival = completed(song, ahead, start)
  completed_is_planned(song, ahead, start)
  prove rival[..at] == line[..at] and rival[at] == note
  choice_at(song, line, at, note)
  prove every earlier in 0..at + 1 { spot_on(song, rival, earlier).is_choice(rival[earlier]) } by {
    same_spot(song, line, rival, earlier)
  }

  planned_is_best(song, ahead, start, rival)
  outlook_comes_true(song, ahead, line, at)
  outlook_comes_true(song, ahead, rival, at)

  // So the two lists that `first_flaw` compared are what these two lines really come to.
  prove rest(song, line, at + 1) == ahead[at].after(turn, line[at])
  prove rest(song, rival, at + 1) == ahead[at].after(turn, note)
  worse_rest_is_worse(song, rival, line, at, flaw)
}

// What `best_line` builds.
spec fn are_planned_beats(song: Song, ahead: [Outlook], beats: [Beat]) -> Bool {
  beats.size <= ahead.size == song.melody.size and every at, beat in beats {
    beat.turn == next_turn(song.scale, beats.get(at - 1), song.melody[at].step)
      and beat.opening == song.opening_at(at)
      and is_planned_answer(beat, song.rulebook.active(), ahead[at])
  }
}

proof fn turn_of_beat(song: Song, ahead: [Outlook], beats: [Beat], at: Int) {
  require are_planned_beats(song, ahead, beats), beats.size == ahead.size, 0 <= at < beats.size
  claim beats[at].turn == turn_on(song, line_of(beats), at)

  if at > 0 { turn_of_beat(song, ahead, beats, at - 1) }
}

proof fn start_is_sung(song: Song, ahead: [Outlook], beats: [Beat]) {
  require are_planned_beats(song, ahead, beats), beats.size == ahead.size

  spec (start, line) = (judging.given_start(song), line_of(beats))
  claim start.size <= line.size and line[..start.size] == start
  claim every at, beat in beats { beat.is_asked_for() == (at < start.size) }
  claim every at in 0..start.size { spot_on(song, line, at).is_choice(line[at]) }

  if beats.size > 0 {
    turn_of_beat(song, ahead, beats, 0)
    same_spot(song, line, [], 0)
    partner.legal_as_promised(spot_on(song, line, 0))
  }
}

proof fn planned_beats_are_best(song: Song, ahead: [Outlook], beats: [Beat]) {
  require are_outlooks(song, ahead), are_planned_beats(song, ahead, beats), beats.size == ahead.size

  spec (start, line) = (judging.given_start(song), line_of(beats))
  claim is_best_after(song, start, line)
  claim every at, beat in beats {
    every note, flaw in beat.drawbacks { judging.is_drawback(song, line, at, note, flaw) }
  } by {
    turn_of_beat(song, ahead, beats, at)
    drawback_is_real(song, ahead, line, at, note, flaw)
  }

  start_is_sung(song, ahead, beats)
  prove every at in start.size..line.size {
    is_pick(turn_on(song, line, at), song.rulebook.active(), ahead[at], line[at])
  } by {
    turn_of_beat(song, ahead, beats, at)
  }

  planned_is_made_of_choices(song, ahead, line, start.size)
  planned_is_best(song, ahead, start, line)
}
