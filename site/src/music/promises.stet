// What README.md promises, worded a second time for claims to use. Nothing here runs. It's written
// in bare notes, and the only code that it calls is Scale.pitch and Rulebook.is_on, which have
// their own claims. Keep it that way, or one slip would change both the code and its judge.
import ./beat { Beat }
import ./duet { Song }
import ./rulebook { Rulebook }
import ./rules { Rule }
import ./scale { PartnerStep, PlayerStep, Scale, Step }

// Each of these is a count of steps and a count of semitones.
const unison = (0, 0)
const minor_second = (1, 1)
const major_second = (1, 2)
const minor_third = (2, 3)
const major_third = (2, 4)
const perfect_fourth = (3, 5)
const perfect_fifth = (4, 7)
const minor_sixth = (5, 8)
const major_sixth = (5, 9)

// Whether two notes are just this interval apart, with this many octaves added.
spec fn spans(scale: Scale, one: Step, other: Step, interval: (Int, Int), octaves: Int) -> Bool {
  (steps, semitones) = interval
  (one - other).abs() == steps + 7 * octaves
    and (scale.pitch(one) - scale.pitch(other)).abs() == semitones + 12 * octaves
}

// The whole staircase is less than three octaves tall.
spec fn sounds(scale: Scale, one: Step, other: Step, interval: (Int, Int)) -> Bool {
  any octaves in 0..3 { spans(scale, one, other, interval, octaves) }
}

pub spec fn is_bare_fifth(scale: Scale, one: Step, other: Step) -> Bool {
  sounds(scale, one, other, perfect_fifth)
}

pub spec fn is_bare_octave(scale: Scale, one: Step, other: Step) -> Bool {
  sounds(scale, one, other, unison)
}

pub spec fn is_sweet(scale: Scale, one: Step, other: Step) -> Bool {
  any interval in [unison, minor_third, major_third, perfect_fifth, minor_sixth, major_sixth] {
    sounds(scale, one, other, interval)
  }
}

pub spec fn is_plain_move(scale: Scale, from: Step, to: Step) -> Bool {
  any interval in [
    unison,
    minor_second,
    major_second,
    minor_third,
    major_third,
    perfect_fourth,
    perfect_fifth,
  ] {
    spans(scale, from, to, interval, 0)
  }
}

pub spec data Pair { player: PlayerStep, partner: PartnerStep }

// A place in a duet where the partner has to reply, with the notes of the two beats before it.
pub spec data Spot {
  scale: Scale,
  rulebook: Rulebook,
  player: PlayerStep,
  last: Pair?,
  before_last: Pair?,
  opening: PartnerStep?,
}

// The player's notes come from the melody, and nothing but its reply is read from a beat.
spec fn pair_at(song: Song, beats: [Beat], at: Int) -> Pair? {
  Pair { player: (try song.melody.get(at)).step, partner: (try beats.get(at)).reply }
}

pub spec fn spot_at(song: Song, beats: [Beat], at: Int) -> Spot {
  require 0 <= at < song.melody.size

  Spot {
    scale: song.scale,
    rulebook: song.rulebook,
    player: song.melody[at].step,
    last: pair_at(song, beats, at - 1),
    before_last: pair_at(song, beats, at - 2),
    opening: if at == 0 { song.opening } else { none },
  }
}

// Whether one voice's pitch would rise while the other's falls.
pub spec fn Spot.goes_opposite(self, note: PartnerStep) -> Bool {
  @last is some(last) and {
    player_rise = @scale.pitch(@player) - @scale.pitch(last.player)
    partner_rise = @scale.pitch(note) - @scale.pitch(last.partner)
    (player_rise > 0 and partner_rise < 0) or (player_rise < 0 and partner_rise > 0)
  }
}

pub spec fn Spot.follows(self, note: PartnerStep) -> Bool {
  @last is some(last) and {
    player_rise = @scale.pitch(@player) - @scale.pitch(last.player)
    partner_rise = @scale.pitch(note) - @scale.pitch(last.partner)
    (player_rise > 0 and partner_rise > 0) or (player_rise < 0 and partner_rise < 0)
  }
}

// The one note that will do, if the partner's last two were a fourth or more apart.
pub spec fn Spot.note_owed(self) -> Int? {
  (from, to) = ((try @before_last).partner, (try @last).partner)
  if (to - from).abs() < perfect_fourth.0 { return none }
  if to > from { to - 1 } else { to + 1 }
}

// README.md's table of rules.
pub spec fn Spot.offends(self, rule: Rule, note: PartnerStep) -> Bool {
  opaque

  match rule {
    :sweet => not is_sweet(@scale, note, @player)
    :below => @scale.pitch(note) >= @scale.pitch(@player)
    :fifths => @last is some(last)
      and is_bare_fifth(@scale, last.partner, last.player)
      and is_bare_fifth(@scale, note, @player)
    :octaves => @last is some(last)
      and is_bare_octave(@scale, last.partner, last.player)
      and is_bare_octave(@scale, note, @player)
    :singable => @last is some(last) and not is_plain_move(@scale, last.partner, note)
    :step_back => @note_owed() is some(owed) and note != owed
    :contrary => @follows(note)
  }
}

// A rule that's switched off can't be broken.
pub spec fn Spot.breaks(self, rule: Rule, note: PartnerStep) -> Bool {
  @rulebook.is_on(rule) and @offends(rule, note)
}

pub spec fn Spot.is_legal(self, note: PartnerStep) -> Bool {
  every rule: Rule { not @breaks(rule, note) }
}

// Whether the player has asked for a note here, and no rule bars it.
pub spec fn Spot.has_legal_opening(self) -> Bool { @opening is some(note) and @is_legal(note) }

// It never breaks an active rule while a legal note exists in its range.
pub spec fn Spot.is_legal_if_it_can_be(self, reply: PartnerStep) -> Bool {
  if any note: PartnerStep { @is_legal(note) } { @is_legal(reply) }
}

// Whether `other` breaks a rule that `reply` keeps, among those that outrank this one.
pub spec fn Spot.costs_more(self, other: PartnerStep, rule: Rule, reply: PartnerStep) -> Bool {
  opaque

  any higher: Rule {
    @rulebook.outranks(higher, rule) and @breaks(higher, other) and not @breaks(higher, reply)
  }
}

// When it's cornered, it breaks the lowest-ranked rule that it can.
pub spec fn Spot.gives_up_the_lowest(self, reply: PartnerStep) -> Bool {
  every rule: Rule {
    every other: PartnerStep {
      if @breaks(rule, reply) and not @breaks(rule, other) { @costs_more(other, rule, reply) }
    }
  }
}

// While it's contrary, it moves the opposite way whenever a legal note lies that way.
pub spec fn Spot.is_opposite_if_it_can_be(self, reply: PartnerStep) -> Bool {
  if @rulebook.is_on(:contrary)
      and any note: PartnerStep { @is_legal(note) and @goes_opposite(note) } {
    @goes_opposite(reply)
  }
}

// The notes that it may sing. Giving up the lowest rule that it can means none, if any note is
// legal.
pub spec fn Spot.is_choice(self, note: PartnerStep) -> Bool {
  opaque

  @gives_up_the_lowest(note)
    and if @rulebook.is_on(:contrary)
        and any other: PartnerStep { @gives_up_the_lowest(other) and @goes_opposite(other) } {
          @goes_opposite(note)
        }
}

const c3 = 3

// The partner's taste. Distances are counted in steps.
pub spec fn Spot.prefers(self, one: PartnerStep, other: PartnerStep) -> Bool {
  opaque

  if @rulebook.is_on(:contrary) and @goes_opposite(one) != @goes_opposite(other) {
    return @goes_opposite(one)
  }

  if @last is some(last) {
    (one_move, other_move) = ((one - last.partner).abs(), (other - last.partner).abs())
    if (one_move == 1) != (other_move == 1) { return one_move == 1 }
    if one_move != other_move { return one_move < other_move }
  }

  if (one - c3).abs() != (other - c3).abs() { return (one - c3).abs() < (other - c3).abs() }
  one < other
}

// It prefers its reply to each other note that breaks just the same rules, or none.
pub spec fn Spot.is_to_its_taste(self, reply: PartnerStep) -> Bool {
  every other: PartnerStep {
    if other != reply and every rule: Rule { @breaks(rule, other) == @breaks(rule, reply) } {
      @prefers(reply, other)
    }
  }
}

pub spec fn Spot.is_favorite(self, note: PartnerStep) -> Bool {
  @is_choice(note) and @is_to_its_taste(note)
}

// With the highest first.
pub spec fn Spot.rules_broken_by(self, note: PartnerStep) -> [Rule] {
  @rulebook.ranking.filter(rule => @breaks(rule, note))
}

// Finished or not. It sings an opening just when that's legal, and then needs no other reason.
// Otherwise it has a reason for just the choices that it prefers to its reply.
pub spec fn Spot.is_well_answered(self, beat: Beat) -> Bool {
  @is_legal_if_it_can_be(beat.reply)
    and @gives_up_the_lowest(beat.reply)
    and @is_opposite_if_it_can_be(beat.reply)
    and @is_choice(beat.reply)
    and beat.broken == @rules_broken_by(beat.reply)
    and beat.opening == @opening
    and (@opening == beat.reply) == @has_legal_opening()
    and every note: PartnerStep {
      beat.drawbacks.has(note)
        == (not @has_legal_opening() and @is_choice(note) and @prefers(note, beat.reply))
    }
}
