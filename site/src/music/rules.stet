// The rules of counterpoint, and what it means for a reply to break each one.
import ./interval { Interval }
import ./promises { Spot }
import ./scale { PartnerStep, PlayerStep, Scale }

// They're listed in their usual order of rank, with the highest first.
pub table Rule | title: Str               | summary: Str {
  sweet        | "Sound sweet"            | "Only thirds, fifths, sixths and octaves."
  below        | "Stay below"             | "Never share your step, or pass it."
  fifths       | "No repeated fifths"     | "Never two bare fifths in a row."
  octaves      | "No repeated octaves"    | "Never two octaves in a row."
  singable     | "No awkward jumps"       | "Only plain intervals, up to a fifth."
  step_back    | "Step back after a leap" | "After a fourth or more, one step back."
  contrary     | "Be contrary"            | "Go the other way, or wait. Never follow."
}

// A leap is a fourth or more. Counterpoint calls a third a skip, which needs no making up for.
pub const shortest_leap = 3

// Where the two stand after a beat, and how many steps the partner climbed to get there.
pub data Stance { player: PlayerStep, partner: PartnerStep, partner_climb: Int }

// All that the partner knows when it has to reply. `before` is none for the first note.
pub data Turn { scale: Scale, before: Stance?, player: PlayerStep }

pub fn Turn.player_climb(self) -> Int {
  before = @before else return 0
  @player - before.player
}

pub fn Turn.partner_climb(self, reply: PartnerStep) -> Int {
  before = @before else return 0
  reply - before.partner
}

pub fn Turn.stance_after(self, reply: PartnerStep) -> Stance {
  Stance { player: @player, partner: reply, partner_climb: @partner_climb(reply) }
}

// The interval that the two voices sound together.
pub fn Turn.harmony(self, reply: PartnerStep) -> Interval {
  Interval.between(@scale, reply, @player)
}

// The interval that the partner moves by, which is a unison for its first note.
pub fn Turn.stride(self, reply: PartnerStep) -> Interval {
  Interval.between(@scale, @before?.partner else reply, reply)
}

fn Turn.last_harmony(self) -> Interval? {
  before = try @before
  Interval.between(@scale, before.partner, before.player)
}

// If the partner has just leapt, this is the step that it owes: -1 for down and 1 for up.
pub fn Turn.owed_climb(self) -> Int? {
  climb = (try @before).partner_climb
  if climb >= shortest_leap { return -1 }
  if climb <= -shortest_leap { return 1 }
  none
}

pub type Motion = opposite | same_way | partner_waits | player_waits

// There's no motion into the first note, which counts as the player waiting.
pub fn Turn.motion(self, reply: PartnerStep) -> Motion {
  (player_climb, partner_climb) = (@player_climb(), @partner_climb(reply))
  if player_climb == 0 { return :player_waits }
  if partner_climb == 0 { return :partner_waits }
  if (player_climb > 0) == (partner_climb > 0) { :same_way } else { :opposite }
}

pub fn Turn.breaks(self, rule: Rule, reply: PartnerStep) -> Bool {
  match rule {
    :sweet => not @harmony(reply).is_consonant()
    :below => reply >= @player
    :fifths => @harmony(reply).is_fifth() and @last_harmony() is some(last) and last.is_fifth()
    :octaves => @harmony(reply).is_octave() and @last_harmony() is some(last) and last.is_octave()
    :singable => not @stride(reply).is_singable()
    :step_back => @owed_climb() is some(owed) and @partner_climb(reply) != owed
    :contrary => @motion(reply) == :same_way
  }
}

// What a listener can rely on when a rule is kept, worded in pitches and not in steps.
pub proof fn kept_rules_can_be_heard(turn: Turn, reply: PartnerStep) {
  spec scale = turn.scale
  spec gap = scale.pitch(turn.player) - scale.pitch(reply)
  claim if not turn.breaks(:sweet, reply) { gap.abs() % 12 is 0 | 3 | 4 | 7 | 8 | 9 }
  claim turn.breaks(:below, reply) == (gap <= 0)
  claim if turn.before is some(before) {
    last_gap = scale.pitch(before.player) - scale.pitch(before.partner)
    player_rise = scale.pitch(turn.player) - scale.pitch(before.player)
    partner_rise = scale.pitch(reply) - scale.pitch(before.partner)
    turn.breaks(:fifths, reply) == (gap.abs() % 12 == 7 and last_gap.abs() % 12 == 7)
      and turn.breaks(:octaves, reply) == (gap % 12 == 0 and last_gap % 12 == 0)
      and turn.breaks(:contrary, reply) == (player_rise * partner_rise > 0)
      and (turn.breaks(:singable, reply) or partner_rise.abs() is 0..=5 | 7)
  }
}

// The turn that the partner should be given at this spot in a duet.
pub spec fn turn_for(spot: Spot) -> Turn {
  opaque

  last = spot.last else return Turn { scale: spot.scale, before: none, player: spot.player }
  partner_climb = last.partner - (spot.before_last?.partner else last.partner)
  before = Stance { player: last.player, partner: last.partner, partner_climb }
  Turn { scale: spot.scale, before, player: spot.player }
}

// Each rule bars just the notes that README.md says, and motion is what a listener would call it.
pub proof fn rules_are_as_promised(spot: Spot) {
  spec turn = turn_for(spot)
  claim every rule: Rule {
    every note: PartnerStep { turn.breaks(rule, note) == spot.offends(rule, note) }
  }

  claim every note: PartnerStep { (turn.motion(note) == :opposite) == spot.goes_opposite(note) }
}
