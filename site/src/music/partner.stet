// How the partner chooses its reply. The rules narrow its range one at a time, from the highest
// down, and its taste only chooses among the notes that are left.
import ./promises { Spot }
import ./rules { Rule, Turn, turn_for }
import ./scale { PartnerStep, partner_steps }

part partner_lemmas

// C3, where the partner likes to start.
pub const home: PartnerStep = 3

// Here and below, `ranked` has the active rules, with the highest first.
pub fn is_legal(turn: Turn, ranked: [Rule], reply: PartnerStep) -> Bool {
  ranked.all(rule => not turn.breaks(rule, reply))
}

pub fn legal_replies(turn: Turn, ranked: [Rule]) -> List<PartnerStep> {
  claim every reply: PartnerStep { result.has(reply) == is_legal(turn, ranked, reply) }

  partner_steps.filter(reply => is_legal(turn, ranked, reply))
}

pub fn broken_rules(turn: Turn, ranked: [Rule], reply: PartnerStep) -> List<Rule> {
  claim every rule: Rule {
    result.has(rule) == (ranked.has(rule) and turn.breaks(rule, reply))
  }

  ranked.filter(rule => turn.breaks(rule, reply))
}

// Whether `other` breaks a rule that `reply` keeps, among those that outrank the one at `rank`.
spec fn gives_up_more(
  turn: Turn,
  ranked: [Rule],
  rank: Int,
  other: PartnerStep,
  reply: PartnerStep,
) -> Bool {
  any higher in 0..rank {
    turn.breaks(ranked[higher], other) and not turn.breaks(ranked[higher], reply)
  }
}

// Whether two notes break just the same rules, among those that outrank the one at `rank`.
pub spec fn breaks_alike(
  turn: Turn,
  ranked: [Rule],
  rank: Int,
  one: PartnerStep,
  other: PartnerStep,
) -> Bool {
  require rank <= ranked.size

  every higher in 0..rank {
    turn.breaks(ranked[higher], one) == turn.breaks(ranked[higher], other)
  }
}

// The rule at `rank` is kept, or else every note that would keep it gives up a higher rule.
spec fn is_kept_or_excused(turn: Turn, ranked: [Rule], rank: Int, reply: PartnerStep) -> Bool {
  every other: PartnerStep {
    if turn.breaks(ranked[rank], reply) and not turn.breaks(ranked[rank], other) {
      gives_up_more(turn, ranked, rank, other, reply)
    }
  }
}

pub spec fn yields_least(turn: Turn, ranked: [Rule], reply: PartnerStep) -> Bool {
  every rank in 0..ranked.size { is_kept_or_excused(turn, ranked, rank, reply) }
}

pub spec fn is_contrary_if_it_can_be(turn: Turn, ranked: [Rule], reply: PartnerStep) -> Bool {
  every other: PartnerStep {
    if ranked.has(:contrary) and is_legal(turn, ranked, other) and turn.motion(other) == :opposite {
      turn.motion(reply) == :opposite
    }
  }
}

pub spec fn is_best_of_equals(turn: Turn, ranked: [Rule], reply: PartnerStep) -> Bool {
  every other: PartnerStep {
    gives_up_more(turn, ranked, ranked.size, other, reply)
      or distaste(turn, ranked.has(:contrary), reply)
        <= distaste(turn, ranked.has(:contrary), other)
  }
}

pub spec fn is_choice(turn: Turn, ranked: [Rule], reply: PartnerStep) -> Bool {
  opaque

  yields_least(turn, ranked, reply) and every other: PartnerStep {
    if ranked.has(:contrary)
        and yields_least(turn, ranked, other)
        and turn.motion(other) == :opposite {
      turn.motion(reply) == :opposite
    }
  }
}

pub fn choose_reply(turn: Turn, ranked: [Rule]) -> PartnerStep {
  // It never breaks an active rule while a legal note exists in its range.
  claim if any other: PartnerStep { is_legal(turn, ranked, other) } {
    is_legal(turn, ranked, result)
  }

  // When it's cornered, it breaks the lowest-ranked rule that it can.
  claim yields_least(turn, ranked, result)

  // While it's contrary, it moves the opposite way whenever a legal note lies that way.
  claim is_contrary_if_it_can_be(turn, ranked, result)

  // Its taste settles whatever the rules leave open.
  claim is_best_of_equals(turn, ranked, result)

  // So the improvised line is one of those that a finished line has to beat.
  claim is_choice(turn, ranked, result)

  favorite(turn, ranked, finalists(turn, ranked))
}

// The notes that it may sing in a finished line. They all break the same rules, or none.
pub fn choices(turn: Turn, ranked: [Rule]) -> List<PartnerStep> {
  claim 1 <= result.size <= partner_steps.size
  claim every reply: PartnerStep { result.has(reply) == is_choice(turn, ranked, reply) }

  left = finalists(turn, ranked)
  if not ranked.has(:contrary) { return left }
  opposite = left.filter(reply => turn.motion(reply) == :opposite)
  if opposite.is_empty() { left } else { opposite }
}

// The notes that are left when each rule has barred what it can. A rule that would bar every note
// that's left is the one that gives way.
fn finalists(turn: Turn, ranked: [Rule]) -> List<PartnerStep> {
  claim not result.is_empty()
  claim every reply: PartnerStep { result.has(reply) == yields_least(turn, ranked, reply) }
  claim every reply in result {
    every other in result { breaks_alike(turn, ranked, ranked.size, reply, other) }
  }

  claim every reply in result {
    every other: PartnerStep {
      result.has(other) or gives_up_more(turn, ranked, ranked.size, other, reply)
    }
  }

  claim every other: PartnerStep {
    if is_legal(turn, ranked, other) {
      result.has(other) and every reply in result { is_legal(turn, ranked, reply) }
    }
  }

  var left = copy partner_steps
  for rank, rule in ranked {
    invariant not left.is_empty()
    invariant every other: PartnerStep { left.has(other) or not yields_least(turn, ranked, other) }
    invariant every reply in left {
      every other in left { breaks_alike(turn, ranked, rank, reply, other) }
    }

    invariant every reply in left {
      every other: PartnerStep {
        left.has(other) or gives_up_more(turn, ranked, rank, other, reply)
      }
    }

    invariant every reply in left {
      every higher in 0..rank { is_kept_or_excused(turn, ranked, higher, reply) }
    }

    invariant every other: PartnerStep {
      if is_legal(turn, ranked, other) {
        left.has(other) and every reply in left { is_legal(turn, ranked[..rank], reply) }
      }
    }

    keepers = left.filter(reply => not turn.breaks(rule, reply))
    if not keepers.is_empty() { left = keepers }
  }

  left
}

// The note that the partner would sing if no rule could stop it.
pub fn first_wish(turn: Turn, ranked: [Rule]) -> PartnerStep {
  favorite(turn, ranked, partner_steps)
}

fn favorite(turn: Turn, ranked: [Rule], candidates: [PartnerStep]) -> PartnerStep {
  proved require not candidates.is_empty()

  is_contrary = ranked.has(:contrary)
  best = candidates.min_by(reply => distaste(turn, is_contrary, reply))
  best else panic("there's always a candidate")
}

// Whether it likes one note better than another, rules aside.
pub fn prefers(turn: Turn, ranked: [Rule], one: PartnerStep, other: PartnerStep) -> Bool {
  distaste(turn, ranked.has(:contrary), one) < distaste(turn, ranked.has(:contrary), other)
}

// The partner likes opposite motion best, then a short move, then being near home, and then the
// lower note.
pub fn distaste(turn: Turn, is_contrary: Bool, reply: PartnerStep) -> (Bool, Int, Int, Int) {
  is_obliging = is_contrary and turn.motion(reply) != :opposite
  (is_obliging, effort(turn.partner_climb(reply).abs()), (reply - home).abs(), reply)
}

// Standing still makes a dull line, so it comes after a step, though before any wider move.
fn effort(steps: Int) -> Int {
  if steps == 0 { 3 } else { 2 * steps }
}
