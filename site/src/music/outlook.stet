// What lies ahead of the partner, when it knows the whole melody. This is worked out from the last
// beat back to the first, for each of the few ways in which a beat can leave the partner standing.
import ./duet { Song }
import ./partner
import ./rules { Rule, Stance, Turn, shortest_leap }
import ./scale { PartnerStep, PlayerStep, is_c }

// What can be wrong with a line.
pub type Flaw = breaks(Rule) | no_last_c | no_step_to_last_c

// With the gravest first.
pub fn flaws(ranked: [Rule]) -> List<Flaw> {
  ranked.map(rule => Flaw.breaks(rule)) + [Flaw.no_last_c, Flaw.no_step_to_last_c]
}

// How often a line has each of `flaws`, in that order. So the lesser list is the better line's.
pub type Counts = List<Int>

// Of the move that brought the partner to its note, all that matters later is which of these it's
// like: a leap up, a leap down, a step or none of those.
const arrivals: List<Int> = [shortest_leap, -shortest_leap, 1, 0]

fn arrival_of(climb: Int) -> Int {
  if climb >= shortest_leap { return 0 }
  if climb <= -shortest_leap { return 1 }
  if climb.abs() == 1 { 2 } else { 3 }
}

// A footing is one of the partner's twelve notes, with one of the four ways of arriving there.
const footings = 48

fn stance_on(footing: Int, player: PlayerStep) -> Stance {
  Stance { player, partner: footing / 4, partner_climb: arrivals[footing % 4] }
}

// For each footing at one beat, the flaws of the best way to go on from there.
pub type Outlook { by_footing: List<Counts> }

pub fn Outlook.after(self, turn: Turn, reply: PartnerStep) -> read Counts {
  @by_footing[4 * reply + arrival_of(turn.partner_climb(reply))]
}

// There's one for each beat.
pub fn outlooks(song: Song) -> List<Outlook> {
  ranked = song.rulebook.active()
  var found = List<Outlook>()
  for at, note in reverse song.melody {
    found.push(match found.last() {
      none => at_the_end(ranked, note.step)
      some(next) => Outlook {
        by_footing: List.filled_by(footings, footing => {
          before = stance_on(footing, note.step)
          turn = Turn { scale: song.scale, before, player: song.melody[at + 1].step }
          fewest_flaws(turn, ranked, next)
        }),
      }
    })
  }

  found.reversed()
}

fn at_the_end(ranked: [Rule], player: PlayerStep) -> Outlook {
  Outlook {
    by_footing: List.filled_by(footings, footing => {
      last = stance_on(footing, player)
      steps_to_c = is_c(last.partner) and last.partner_climb == 1
      List.filled(ranked.size, 0) + [Int(not is_c(last.partner)), Int(not steps_to_c)]
    }),
  }
}

// The flaws of the best line that starts with this turn.
fn fewest_flaws(turn: Turn, ranked: [Rule], outlook: Outlook) -> Counts {
  choices = partner.choices(turn, ranked)
  best = choices.min_by(reply => outlook.after(turn, reply)[..]) else panic("there's a choice")
  var counts: Counts = outlook.after(turn, best)
  for rank, rule in ranked {
    if turn.breaks(rule, best) { counts[rank] += 1 }
  }

  counts
}
