// What lies ahead of the partner, when it knows the whole melody. This is worked out from the last
// beat back to the first, for each of the few ways in which a beat can leave the partner standing.
import ./duet { Song }
import ./partner
import ./rules { Rule, Stance, Turn, shortest_leap }
import ./scale { PartnerStep, PlayerStep, Scale, is_c }

// What can be wrong with a line.
pub type Flaw = breaks(Rule) | no_last_c | no_step_to_last_c

// With the gravest first.
pub fn flaws(ranked: [Rule]) -> List<Flaw> {
  claim result.size == ranked.size + 2
  claim every rank, rule in ranked { result[rank] == :breaks(rule) }
  claim result[ranked.size] == :no_last_c and result[ranked.size + 1] == :no_step_to_last_c

  ranked.map(rule => Flaw.breaks(rule)) + [Flaw.no_last_c, Flaw.no_step_to_last_c]
}

// How often a line has each of `flaws`, in that order. So the lesser list is the better line's.
pub type Counts = List<Int>

// Of the move that brought the partner to its note, all that matters later is which of these it's
// like: a leap up, a leap down, a step or none of those.
const arrivals: List<Int> = [shortest_leap, -shortest_leap, 1, 0]

fn arrival_of(climb: Int) -> Int {
  if climb >= shortest_leap { return 0 }
  if climb <= -shortest_leap { return 1 }
  if climb.abs() == 1 { 2 } else { 3 }
}

// A footing is one of the partner's twelve notes, with one of the four ways of arriving there.
const footings = 48

fn stance_on(footing: Int, player: PlayerStep) -> Stance {
  Stance { player, partner: footing / 4, partner_climb: arrivals[footing % 4] }
}

// For each footing at one beat, the flaws of the best way to go on from there.
pub type Outlook { by_footing: List<Counts> }
  claim @by_footing.size == footings

pub fn Outlook.from(self, stance: Stance) -> [Int] {
  @by_footing[4 * stance.partner + arrival_of(stance.partner_climb)]
}

pub fn Outlook.after(self, turn: Turn, reply: PartnerStep) -> [Int] {
  @from(turn.stance_after(reply))
}

// It counts each flaw, and none more than `most` times.
pub spec fn Outlook.is_within(self, ranked: [Rule], most: Int) -> Bool {
  every counts in @by_footing { is_within(counts, ranked, most) }
}

spec fn is_within(counts: [Int], ranked: [Rule], most: Int) -> Bool {
  counts.size == ranked.size + 2 and every count in counts { 0 <= count <= most }
}

// No choice leads to fewer flaws than this one.
pub spec fn is_wise(turn: Turn, ranked: [Rule], ahead: Outlook, reply: PartnerStep) -> Bool {
  partner.is_choice(turn, ranked, reply) and every other: PartnerStep {
    if partner.is_choice(turn, ranked, other) {
      ahead.after(turn, reply) <= ahead.after(turn, other)
    }
  }
}

// `counts` has the rules that this reply breaks, on top of the flaws that come later.
pub spec fn adds_up(
  turn: Turn,
  ranked: [Rule],
  reply: PartnerStep,
  later: [Int],
  counts: [Int],
) -> Bool {
  counts.size == later.size and every rank in 0..counts.size {
    counts[rank] == later[rank] + Int(rank < ranked.size and turn.breaks(ranked[rank], reply))
  }
}

pub spec fn is_fewest(turn: Turn, ranked: [Rule], ahead: Outlook, counts: [Int]) -> Bool {
  opaque

  any best: PartnerStep {
    is_wise(turn, ranked, ahead, best)
      and adds_up(turn, ranked, best, ahead.after(turn, best), counts)
  }
}

pub spec fn is_ending(ranked: [Rule], last: Stance, counts: [Int]) -> Bool {
  counts.size == ranked.size + 2
    and every rank in 0..ranked.size { counts[rank] == 0 }
    and counts[ranked.size] == Int(not is_c(last.partner))
    and counts[ranked.size + 1] == Int(not (is_c(last.partner) and last.partner_climb.abs() == 1))
}

// The outlook at a beat follows from the next one, or else from how a line should end.
pub spec fn foresees(song: Song, at: Int, here: Outlook, next: Outlook?) -> Bool {
  opaque

  ranked = song.rulebook.active()
  0 <= at < song.melody.size and every stance: Stance {
    if stance.player == song.melody[at].step {
      if at == song.melody.size - 1 {
        is_ending(ranked, stance, here.from(stance))
      } else {
        turn = Turn { scale: song.scale, before: stance, player: song.melody[at + 1].step }
        next is some(ahead) and is_fewest(turn, ranked, ahead, here.from(stance))
      }
    }
  }
}

pub spec fn are_outlooks(song: Song, found: [Outlook]) -> Bool {
  found.size == song.melody.size and every at, here in found {
    here.is_within(song.rulebook.active(), found.size - at)
      and foresees(song, at, here, found.get(at + 1))
  }
}

// There's one for each beat.
pub fn outlooks(song: Song) -> List<Outlook> {
  claim never panics
  claim are_outlooks(song, result)

  (ranked, size) = (song.rulebook.active(), song.melody.size)
  var found = List<Outlook>()
  for done in 0..size {
    invariant found.size == done
    invariant every back, here in found { here.is_within(ranked, back + 1) }
    invariant every back, here in found {
      foresees(song, size - 1 - back, here, found.get(back - 1))
    }

    found.push(match found.last() {
      none => at_the_end(song, ranked)
      some(next) => ahead_of(song, ranked, size - 1 - done, next)
    })
  }

  found.reversed()
}

fn at_the_end(song: Song, ranked: [Rule]) -> Outlook {
  proved require not song.melody.is_empty(), ranked == song.rulebook.active()
  claim never panics
  claim result.is_within(ranked, 1) and foresees(song, song.melody.size - 1, result, none)

  player = song.melody[song.melody.size - 1].step
  Outlook {
    by_footing: List.filled_by(footings, footing => ending(ranked, stance_on(footing, player))),
  }
}

fn ending(ranked: [Rule], last: Stance) -> Counts {
  proved require ranked.size <= 7
  claim never panics
  claim is_within(result, ranked, 1) and is_ending(ranked, last, result)

  steps_to_c = is_c(last.partner) and last.partner_climb is 1 | -1
  List.filled(ranked.size, 0) + [Int(not is_c(last.partner)), Int(not steps_to_c)]
}

// The outlook at a beat that isn't the last.
fn ahead_of(song: Song, ranked: [Rule], at: Size, next: Outlook) -> Outlook {
  proved require at + 1 < song.melody.size, ranked == song.rulebook.active()
  proved require next.is_within(ranked, song.melody.size - at - 1)
  claim never panics
  claim result.is_within(ranked, song.melody.size - at) and foresees(song, at, result, next)

  (scale, player, next_player) = (song.scale, song.melody[at].step, song.melody[at + 1].step)
  by_footing = List.filled_by(footings, footing => {
    fewest_flaws(
      Turn { scale, before: stance_on(footing, player), player: next_player },
      ranked,
      next,
    )
  })

  here = Outlook { by_footing }
  prove every stance: Stance {
    if stance.player == player {
      is_fewest(
        Turn { scale, before: stance, player: next_player },
        ranked,
        next,
        here.from(stance),
      )
    }
  } by {
    only_the_footing_matters(scale, stance, next_player, ranked, next, here.from(stance))
  }

  here
}

// The flaws of the best line that starts with this turn.
fn fewest_flaws(turn: Turn, ranked: [Rule], ahead: Outlook) -> Counts {
  proved require ahead.is_within(ranked, 1 << 56)
  claim never panics
  claim is_fewest(turn, ranked, ahead, result)
  claim every most: Size {
    if ahead.is_within(ranked, most) { is_within(result, ranked, most + 1) }
  }

  choices = partner.choices(turn, ranked)
  best = choices.min_by(reply => ahead.after(turn, reply)) else panic("there's always a choice")
  var counts: Counts = ahead.after(turn, best)
  for rank, rule in ranked {
    invariant adds_up(turn, ranked[..rank], best, ahead.after(turn, best), counts)

    if turn.breaks(rule, best) { counts[rank] += 1 }
  }

  prove is_wise(turn, ranked, ahead, best)
  counts
}

pub proof fn foreseen_from(song: Song, found: [Outlook], at: Int, stance: Stance) {
  require are_outlooks(song, found), 0 <= at < found.size, stance.player == song.melody[at].step

  spec (ranked, counts) = (song.rulebook.active(), found[at].from(stance))
  claim counts.size == ranked.size + 2
  claim if at + 1 == found.size {
    is_ending(ranked, stance, counts)
  } else {
    turn = Turn { scale: song.scale, before: stance, player: song.melody[at + 1].step }
    is_fewest(turn, ranked, found[at + 1], counts)
  }
}

proof fn only_the_footing_matters(
  scale: Scale,
  stance: Stance,
  player: PlayerStep,
  ranked: [Rule],
  ahead: Outlook,
  counts: [Int],
) {
  spec like = stance_on(4 * stance.partner + arrival_of(stance.partner_climb), stance.player)
  spec (turn, other) =
    (Turn { scale, before: stance, player }, Turn { scale, before: like, player })

  require is_fewest(other, ranked, ahead, counts)

  claim is_fewest(turn, ranked, ahead, counts)

  prove like.partner == stance.partner and turn.owed_climb() == other.owed_climb()
  partner.same_choices(turn, other, ranked)
  prove every reply: PartnerStep { turn.stance_after(reply) == other.stance_after(reply) }
}
