// What outlook.stet claims of an outlook, and why one footing can stand for many stances.
part of outlook

// A line has each flaw at most once for each note, and a melody's size is a Size. So no count is
// above this, and adding one to a count can't overflow.
pub const largest_count = Size.largest()

// It counts each flaw, and none more than `most` times.
pub spec fn Outlook.is_within(self, ranked: [Rule], most: Int) -> Bool {
  every counts in @by_footing { is_within(counts, ranked, most) }
}

spec fn is_within(counts: [Int], ranked: [Rule], most: Int) -> Bool {
  counts.size == ranked.size + 2 and every count in counts { 0 <= count <= most }
}

// No choice leads to fewer flaws than this one.
pub spec fn is_wise(turn: Turn, ranked: [Rule], ahead: Outlook, reply: PartnerStep) -> Bool {
  partner.is_choice(turn, ranked, reply) and every other: PartnerStep {
    if partner.is_choice(turn, ranked, other) {
      ahead.after(turn, reply) <= ahead.after(turn, other)
    }
  }
}

// `counts` has the rules that this reply breaks, on top of the flaws that come later.
pub spec fn adds_up(
  turn: Turn,
  ranked: [Rule],
  reply: PartnerStep,
  later: [Int],
  counts: [Int],
) -> Bool {
  counts.size == later.size and every rank in 0..counts.size {
    counts[rank] == later[rank] + Int(rank < ranked.size and turn.breaks(ranked[rank], reply))
  }
}

pub spec fn is_fewest(turn: Turn, ranked: [Rule], ahead: Outlook, counts: [Int]) -> Bool {
  opaque

  any best: PartnerStep {
    is_wise(turn, ranked, ahead, best)
      and adds_up(turn, ranked, best, ahead.after(turn, best), counts)
  }
}

pub spec fn is_ending(ranked: [Rule], last: Stance, counts: [Int]) -> Bool {
  counts.size == ranked.size + 2
    and every rank in 0..ranked.size { counts[rank] == 0 }
    and counts[ranked.size] == Int(not is_c(last.partner))
    and counts[ranked.size + 1] == Int(not (is_c(last.partner) and last.partner_climb.abs() == 1))
}

// The outlook at a beat follows from the next one, or else from how a line should end.
pub spec fn foresees(song: Song, at: Int, here: Outlook, next: Outlook?) -> Bool {
  opaque

  ranked = song.rulebook.active()
  0 <= at < song.melody.size and every stance: Stance {
    if stance.player == song.melody[at].step {
      if at == song.melody.size - 1 {
        is_ending(ranked, stance, here.from(stance))
      } else {
        turn = Turn { scale: song.scale, before: stance, player: song.melody[at + 1].step }
        next is some(ahead) and is_fewest(turn, ranked, ahead, here.from(stance))
      }
    }
  }
}

pub spec fn are_outlooks(song: Song, found: [Outlook]) -> Bool {
  found.size == song.melody.size and every at, here in found {
    here.is_within(song.rulebook.active(), found.size - at)
      and foresees(song, at, here, found.get(at + 1))
  }
}

pub proof fn foreseen_from(song: Song, found: [Outlook], at: Int, stance: Stance) {
  require are_outlooks(song, found), 0 <= at < found.size, stance.player == song.melody[at].step

  spec (ranked, counts) = (song.rulebook.active(), found[at].from(stance))
  claim counts.size == ranked.size + 2
  claim if at + 1 == found.size {
    is_ending(ranked, stance, counts)
  } else {
    turn = Turn { scale: song.scale, before: stance, player: song.melody[at + 1].step }
    is_fewest(turn, ranked, found[at + 1], counts)
  }
}

proof fn only_the_footing_matters(
  scale: Scale,
  stance: Stance,
  player: PlayerStep,
  ranked: [Rule],
  ahead: Outlook,
  counts: [Int],
) {
  spec like = stance_on(footing_of(stance), stance.player)
  spec (turn, other) =
    (Turn { scale, before: stance, player }, Turn { scale, before: like, player })

  require is_fewest(other, ranked, ahead, counts)

  claim is_fewest(turn, ranked, ahead, counts)

  prove like.partner == stance.partner and turn.owed_climb() == other.owed_climb()
  partner.same_choices(turn, other, ranked)
  prove every reply: PartnerStep { turn.stance_after(reply) == other.stance_after(reply) }
}
