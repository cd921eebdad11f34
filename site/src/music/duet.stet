// A song is what the player chose, and a duet is what comes of it. The partner's notes are never
// stored, so when a rule changes they can't be left over from the old one.
import ./partner
import ./rulebook { Rulebook }
import ./rules { Rule, Stance, Turn }
import ./scale { PartnerStep, PlayerStep, Scale }

// The time from one note to the next, in ticks. The rules take no notice of rhythm, which is only
// kept for playing back.
pub type Ticks = Int where 1 <= it <= 26

const tick_ms = 40

pub const one_beat: Ticks = 10

// A long pause for thought is cut to about a second.
pub fn ticks_in(time: Duration) -> Ticks { ((time.ms() + tick_ms / 2) / tick_ms).clamp(1, 26) }

pub data Note { step: PlayerStep, delay: Ticks = one_beat }

pub fn Note.wait(self) -> Duration { Duration.from_ms(@delay * tick_ms) }

pub data Song { scale: Scale = :major, rulebook: Rulebook = Rulebook(), melody: List<Note> = [] }

// One note from each voice. `broken` has the rules that the reply breaks, with the highest first.
pub data Beat { turn: Turn, reply: PartnerStep, broken: List<Rule> }

pub fn Beat.is_cornered(self) -> Bool { not @broken.is_empty() }

pub fn Beat.stance(self) -> Stance { @turn.stance_after(@reply) }

// The turn in which the player answers `last` with `player`.
pub fn next_turn(scale: Scale, last: read Beat?, player: PlayerStep) -> Turn {
  Turn { scale, before: last.map(beat => beat.stance()), player }
}

spec fn is_faithful(beat: Beat, ranked: [Rule]) -> Bool {
  opaque

  has_legal_reply = any reply: PartnerStep { partner.is_legal(beat.turn, ranked, reply) }
  beat.is_cornered() != has_legal_reply
    and partner.yields_least(beat.turn, ranked, beat.reply)
    and every rule: Rule {
      beat.broken.has(rule) == (ranked.has(rule) and beat.turn.breaks(rule, beat.reply))
    }
}

pub fn answer(turn: Turn, ranked: [Rule]) -> Beat {
  claim result.turn == turn and is_faithful(result, ranked)

  reply = partner.choose_reply(turn, ranked)
  Beat { turn, reply, broken: partner.broken_rules(turn, ranked, reply) }
}

pub fn Song.duet(self) -> List<Beat> {
  claim never panics

  // Every note has a reply, which is judged by where the two really stood a beat earlier.
  claim result.size == @melody.size
  claim every at, beat in result {
    beat.turn == next_turn(@scale, result.get(at - 1), @melody[at].step)
  }

  // A beat is cornered just when no note was legal, and names just the active rules that it breaks.
  claim every beat in result { is_faithful(beat, @rulebook.active()) }

  ranked = @rulebook.active()
  var beats = List<Beat>()
  for note in @melody {
    beats.push(answer(next_turn(@scale, beats.last(), note.step), ranked))
  }

  beats
}
