// A song is what the player chose, and a duet is what comes of it. The partner's notes are never
// stored, so when a rule changes they can't be left over from the old one.
import ./finish
import ./judging
import ./outlook { Flaw }
import ./partner
import ./promises { Spot, spot_at }
import ./rulebook { Rulebook }
import ./rules { Rule, Stance, Turn, turn_for }
import ./scale { PartnerStep, PlayerStep, Scale }

// The time from one note to the next, in ticks. The rules take no notice of rhythm, which is only
// kept for playing back.
pub type Ticks = Int where 1 <= it <= 26

const tick_ms = 40

pub const one_beat: Ticks = 10

// A long pause for thought is cut to about a second.
pub fn ticks_in(time: Duration) -> Ticks { ((time.ms() + tick_ms / 2) / tick_ms).clamp(1, 26) }

pub data Note { step: PlayerStep, delay: Ticks = one_beat }

pub fn Note.wait(self) -> Duration { Duration.from_ms(@delay * tick_ms) }

pub data Song {
  scale: Scale = :major,
  rulebook: Rulebook = Rulebook(),
  melody: List<Note> = [],
  is_finished: Bool = false,

  // The note that the player has asked the partner to begin on. It's kept even while a rule bars
  // it.
  opening: PartnerStep? = none,
}

// A new melody isn't finished and has no opening, even if it has the same notes.
pub fn Song.with_melody(take self, take melody: List<Note>) -> Song {
  Song { ..self, melody, is_finished: false, opening: none }
}

pub fn Song.add_note(edit self, note: Note) {
  @melody.push(note)
  @is_finished = false
}

// Only the first beat has one.
pub fn Song.opening_at(self, at: Int) -> PartnerStep? {
  if at == 0 { @opening } else { none }
}

// One note from each voice. `broken` has the rules that the reply breaks, with the highest first.
pub data Beat {
  turn: Turn,
  reply: PartnerStep,
  broken: List<Rule>,

  // The choices that the partner would have preferred, each with why it was passed over. Only a
  // finished line has any.
  drawbacks: Map<PartnerStep, Flaw> = Map(),

  // At the first beat, the song's opening. It's the reply too, unless a rule bars it.
  opening: PartnerStep? = none,
}

// An opening outranks the partner's own choice, but never a rule.
pub fn Beat.with_opening(take self, ranked: [Rule], opening: PartnerStep?) -> Beat {
  proved require opening is none or @turn.before is none
  proved require @opening is none, is_faithful(self, ranked)
  claim result.turn == @turn and result.opening == opening and is_faithful(result, ranked)
  claim if result.is_asked_for() {
    result.drawbacks.is_empty()
  } else {
    identical(result, Beat { ..self, opening })
  }

  if opening is some(reply) and partner.is_legal(@turn, ranked, reply) {
    return Beat { turn: @turn, reply, broken: [], opening }
  }

  Beat { ..self, opening }
}

pub fn Beat.is_cornered(self) -> Bool { not @broken.is_empty() }

pub fn Beat.is_asked_for(self) -> Bool { @opening == @reply }

pub fn Beat.stance(self) -> Stance { @turn.stance_after(@reply) }

// The turn in which the player answers `last` with `player`.
pub fn next_turn(scale: Scale, last: read Beat?, player: PlayerStep) -> Turn {
  Turn { scale, before: last.map(beat => beat.stance()), player }
}

pub spec fn is_faithful(beat: Beat, ranked: [Rule]) -> Bool {
  opaque

  has_legal_reply = any reply: PartnerStep { partner.is_legal(beat.turn, ranked, reply) }
  beat.is_cornered() != has_legal_reply
    and partner.yields_least(beat.turn, ranked, beat.reply)
    and partner.is_contrary_if_it_can_be(beat.turn, ranked, beat.reply)
    and partner.is_choice(beat.turn, ranked, beat.reply)
    and beat.is_asked_for()
      == (beat.opening is some(opening) and partner.is_legal(beat.turn, ranked, opening))
    and every note: PartnerStep {
      beat.drawbacks.has(note)
        == (not beat.is_asked_for()
          and partner.is_choice(beat.turn, ranked, note)
          and partner.prefers(beat.turn, ranked, note, beat.reply))
    }
    and beat.broken == partner.broken_rules(beat.turn, ranked, beat.reply)
    and every rule: Rule {
      beat.broken.has(rule) == (ranked.has(rule) and beat.turn.breaks(rule, beat.reply))
    }
}

pub fn answer(turn: Turn, ranked: [Rule]) -> Beat {
  claim result.turn == turn and result.opening is none and is_faithful(result, ranked)
  claim partner.is_best_of_equals(turn, ranked, result.reply) and result.drawbacks.is_empty()

  reply = partner.choose_reply(turn, ranked)
  prove every note: PartnerStep {
    if partner.is_choice(turn, ranked, note) { not partner.prefers(turn, ranked, note, reply) }
  } by {
    partner.choices_break_alike(turn, ranked, note, reply)
  }

  Beat { turn, reply, broken: partner.broken_rules(turn, ranked, reply) }
}

pub fn Song.duet(self) -> List<Beat> {
  claim never panics
  claim terminates

  // Every note has a reply, which is judged by where the two really stood a beat earlier.
  claim result.size == @melody.size
  claim every at, beat in result {
    beat.turn == next_turn(@scale, result.get(at - 1), @melody[at].step)
  }

  // A beat is cornered just when no note was legal, and names just the active rules that it breaks.
  claim every beat in result { is_faithful(beat, @rulebook.active()) }

  // The same and more, in terms of the notes that the duet really has and the player's ranking.
  claim every at, beat in result { is_answer_at(spot_at(self, result, at), beat) }
  claim every at, beat in result { spot_at(self, result, at).is_well_answered(beat) } by {
    answer_is_as_promised(spot_at(self, result, at), beat)
  }

  // It begins on the opening just when no rule bars that.
  claim if @opening is some(note) and result.first() is some(first) {
    spot = spot_at(self, result, 0)
    (first.reply == note) == spot.is_legal(note)
  }

  // Until it's finished, each other reply is the favorite among those that the rules leave.
  claim if not @is_finished {
    every at, beat in result {
      spot_at(self, result, at).has_legal_opening()
        or spot_at(self, result, at).is_to_its_taste(beat.reply)
    }
  }

  // Once it's finished, the line is made of choices, and is better than every other that is.
  claim if @is_finished {
    judging.is_best_after(self, judging.given_start(self), judging.line_of(result))
  }

  // Each reason for passing over a note is the first way in which that note's best line is worse.
  claim every at, beat in result {
    every note, flaw in beat.drawbacks {
      judging.is_drawback(self, judging.line_of(result), at, note, flaw)
    }
  }

  if @is_finished { finish.best_line(self) } else { @improvised() }
}

// The duet in which the partner answers each note without knowing the next.
pub fn Song.improvised(self) -> List<Beat> {
  claim never panics
  claim result.size == @melody.size
  claim every at, beat in result {
    beat.turn == next_turn(@scale, result.get(at - 1), @melody[at].step)
  }

  claim every beat in result {
    is_faithful(beat, @rulebook.active()) and beat.drawbacks.is_empty()
  }

  claim every beat in result {
    beat.is_asked_for() or partner.is_best_of_equals(beat.turn, @rulebook.active(), beat.reply)
  }

  claim every at, beat in result { is_answer_at(spot_at(self, result, at), beat) }
  claim every at, beat in result {
    spot_at(self, result, at).has_legal_opening()
      or spot_at(self, result, at).is_to_its_taste(beat.reply)
  } by {
    partner.legal_as_promised(spot_at(self, result, at))
    if not beat.is_asked_for() {
      partner.taste_as_promised(spot_at(self, result, at), beat.reply)
    }
  }

  ranked = @rulebook.active()
  var beats = List<Beat>()
  for at, note in @melody {
    beat = answer(next_turn(@scale, beats.last(), note.step), ranked)
    beats.push(beat.with_opening(ranked, @opening_at(at)))
  }

  beats
}

// Finishing changes nothing that the improvised duet is made from.
pub proof fn finish_off_gives_back_the_duet(song: Song) {
  spec unfinished = Song { ..song, is_finished: false }
  claim unfinished.duet() == Song { ..song, is_finished: true }.improvised()
}

// No melody can force the partner into these corners, whatever the ranking.
pub proof fn some_corners_are_impossible(song: Song, at: Int) {
  require 0 <= at < song.melody.size

  spec (beats, book) = (song.duet(), song.rulebook)

  // It's never cornered on the first note, and no opening can make it break a rule there.
  claim if at == 0 { not beats[at].is_cornered() }
  claim if at == 0 { spot_at(song, beats, at).is_legal(beats[at].reply) }

  // The highest active rule is never broken.
  claim every rule in beats[at].broken {
    any higher: Rule { book.is_on(higher) and book.outranks(higher, rule) }
  } by {
    only_a_higher_rule_can_force(spot_at(song, beats, at), beats[at].reply, rule)
  }

  if at == 0 { first_note_can_be_legal(spot_at(song, beats, at)) }
}

proof fn first_note_can_be_legal(spot: Spot) {
  require spot.last is none
  claim any note: PartnerStep { spot.is_legal(note) }
}

proof fn only_a_higher_rule_can_force(spot: Spot, reply: PartnerStep, rule: Rule) {
  require spot.gives_up_the_lowest(reply), spot.breaks(rule, reply)
  claim any higher: Rule {
    spot.rulebook.is_on(higher) and spot.rulebook.outranks(higher, rule)
  }

  prove any note: PartnerStep { not spot.offends(rule, note) }
}

spec fn is_answer_at(spot: Spot, beat: Beat) -> Bool {
  beat.turn == turn_for(spot)
    and beat.opening == spot.opening
    and is_faithful(beat, spot.rulebook.active())
}

proof fn answer_is_as_promised(spot: Spot, beat: Beat) {
  require is_answer_at(spot, beat)
  claim spot.is_well_answered(beat)

  partner.legal_as_promised(spot)
  partner.lowest_as_promised(spot, beat.reply)
  partner.opposite_as_promised(spot, beat.reply)
  partner.choice_as_promised(spot, beat.reply)
  prove every note: PartnerStep {
    beat.drawbacks.has(note)
      == (not spot.has_legal_opening() and spot.is_choice(note) and spot.prefers(note, beat.reply))
  } by {
    partner.choice_as_promised(spot, note)
    partner.preference_as_promised(spot, note, beat.reply)
  }

  partner.listed_as_promised(spot, beat.reply)
}
