// What lies ahead of the partner, when it knows the whole melody. This is worked out from the last
// beat back to the first, for each of the few ways in which a beat can leave the partner standing.
import ./duet { Song }
import ./partner
import ./rules { Rule, Stance, Turn, shortest_leap }
import ./scale { PartnerStep, PlayerStep, Scale, is_c, partner_steps }

part outlook_lemmas

// What can be wrong with a line.
pub type Flaw = breaks(Rule) | no_last_c | no_step_to_last_c

// With the gravest first.
pub fn flaws(ranked: [Rule]) -> List<Flaw> {
  claim result.size == ranked.size + 2
  claim every rank, rule in ranked { result[rank] == :breaks(rule) }
  claim result[ranked.size] == :no_last_c and result[ranked.size + 1] == :no_step_to_last_c

  ranked.map(rule => Flaw.breaks(rule)) + [Flaw.no_last_c, Flaw.no_step_to_last_c]
}

// How often a line has each of `flaws`, in that order. So the lesser list is the better line's.
pub type Counts = List<Int>

// Of the move that brought the partner to its note, all that matters later is which of these it's
// like. `climb` is one such move, which stands for them all.
table Arrival | climb: Int {
  leap_up     | shortest_leap
  leap_down   | -shortest_leap
  step        | 1
  other       | 0
}

fn arrival_of(climb: Int) -> Arrival {
  if climb >= shortest_leap { return :leap_up }
  if climb <= -shortest_leap { return :leap_down }
  if climb.abs() == 1 { :step } else { :other }
}

// A footing is one of the partner's notes, with one of the ways of arriving there.
const arrivals = Arrival.all.size
const footings = partner_steps.size * arrivals

fn footing_of(stance: Stance) -> Int {
  arrivals * stance.partner + Int(arrival_of(stance.partner_climb))
}

fn stance_on(footing: Int, player: PlayerStep) -> Stance {
  arrival = Arrival.all[footing % arrivals]
  Stance { player, partner: footing / arrivals, partner_climb: arrival.climb }
}

// For each footing at one beat, the flaws of the best way to go on from there.
pub type Outlook { by_footing: List<Counts> }
  claim @by_footing.size == footings

pub fn Outlook.from(self, stance: Stance) -> [Int] { @by_footing[footing_of(stance)] }

pub fn Outlook.after(self, turn: Turn, reply: PartnerStep) -> [Int] {
  @from(turn.stance_after(reply))
}

// There's one for each beat.
pub fn outlooks(song: Song) -> List<Outlook> {
  claim never panics
  claim are_outlooks(song, result)

  (ranked, size) = (song.rulebook.active(), song.melody.size)
  var found = List<Outlook>()
  for done in 0..size {
    invariant found.size == done
    invariant every back, here in found { here.is_within(ranked, back + 1) }
    invariant every back, here in found {
      foresees(song, size - 1 - back, here, found.get(back - 1))
    }

    found.push(match found.last() {
      none => at_the_end(song, ranked)
      some(next) => ahead_of(song, ranked, size - 1 - done, next)
    })
  }

  found.reversed()
}

fn at_the_end(song: Song, ranked: [Rule]) -> Outlook {
  proved require not song.melody.is_empty(), ranked == song.rulebook.active()
  claim never panics
  claim result.is_within(ranked, 1) and foresees(song, song.melody.size - 1, result, none)

  player = song.melody[song.melody.size - 1].step
  Outlook {
    by_footing: List.filled_by(footings, footing => ending(ranked, stance_on(footing, player))),
  }
}

fn ending(ranked: [Rule], last: Stance) -> Counts {
  claim never panics
  claim is_within(result, ranked, 1) and is_ending(ranked, last, result)

  steps_to_c = is_c(last.partner) and last.partner_climb is 1 | -1
  List.filled(ranked.size, 0) + [Int(not is_c(last.partner)), Int(not steps_to_c)]
}

// The outlook at a beat that isn't the last.
fn ahead_of(song: Song, ranked: [Rule], at: Size, next: Outlook) -> Outlook {
  proved require at + 1 < song.melody.size, ranked == song.rulebook.active()
  proved require next.is_within(ranked, song.melody.size - at - 1)
  claim never panics
  claim result.is_within(ranked, song.melody.size - at) and foresees(song, at, result, next)

  (scale, player, next_player) = (song.scale, song.melody[at].step, song.melody[at + 1].step)
  by_footing = List.filled_by(footings, footing => {
    fewest_flaws(
      Turn { scale, before: stance_on(footing, player), player: next_player },
      ranked,
      next,
    )
  })

  here = Outlook { by_footing }
  prove every stance: Stance {
    if stance.player == player {
      is_fewest(
        Turn { scale, before: stance, player: next_player },
        ranked,
        next,
        here.from(stance),
      )
    }
  } by {
    only_the_footing_matters(scale, stance, next_player, ranked, next, here.from(stance))
  }

  here
}

// The flaws of the best line that starts with this turn.
fn fewest_flaws(turn: Turn, ranked: [Rule], ahead: Outlook) -> Counts {
  proved require ahead.is_within(ranked, largest_count)
  claim never panics
  claim is_fewest(turn, ranked, ahead, result)
  claim every most: Size {
    if ahead.is_within(ranked, most) { is_within(result, ranked, most + 1) }
  }

  choices = partner.choices(turn, ranked)
  best = choices.min_by(reply => ahead.after(turn, reply)) else panic("there's always a choice")
  var counts: Counts = ahead.after(turn, best)
  for rank, rule in ranked {
    invariant adds_up(turn, ranked[..rank], best, ahead.after(turn, best), counts)

    if turn.breaks(rule, best) { counts[rank] += 1 }
  }

  prove is_wise(turn, ranked, ahead, best)
  counts
}
