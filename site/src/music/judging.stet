// How README.md judges a whole line, worded a second time for claims to use. Like promises.stet, it
// looks only at bare notes, and knows nothing of how the partner finds its line.
import ./beat { Beat }
import ./duet { Song }
import ./outlook { Flaw }
import ./promises { Pair, Spot }
import ./rulebook { Rulebook }
import ./rules { Rule }
import ./scale { PartnerStep }

pub spec fn line_of(beats: [Beat]) -> [PartnerStep] { beats.map(beat => beat.reply) }

spec fn pair_on(song: Song, line: [PartnerStep], at: Int) -> Pair? {
  Pair { player: (try song.melody.get(at)).step, partner: try line.get(at) }
}

// Where the partner has to reply at this beat, if it has sung the line's earlier notes.
pub spec fn spot_on(song: Song, line: [PartnerStep], at: Int) -> Spot {
  opaque

  require 0 <= at < song.melody.size

  Spot {
    scale: song.scale,
    rulebook: song.rulebook,
    player: song.melody[at].step,
    last: pair_on(song, line, at - 1),
    before_last: pair_on(song, line, at - 2),
    opening: if at == 0 { song.opening } else { none },
  }
}

// What a line has to begin with, which is the song's opening unless a rule bars it.
pub spec fn given_start(song: Song) -> [PartnerStep] {
  note = song.opening else return []
  if song.melody.size > 0 and spot_on(song, [], 0).is_legal(note) { [note] } else { [] }
}

pub spec fn is_made_of_choices(song: Song, line: [PartnerStep]) -> Bool {
  line.size == song.melody.size
    and every at, note in line { spot_on(song, line, at).is_choice(note) }
}

// How many of the beats from `at` onward break this rule.
pub spec fn breaks_from(song: Song, line: [PartnerStep], rule: Rule, at: Int) -> Int {
  decreases line.size - at
  claim result == 0 or 0 < result <= song.melody.size - at

  if not 0 <= at < min(line.size, song.melody.size) { return 0 }
  Int(spot_on(song, line, at).breaks(rule, line[at])) + breaks_from(song, line, rule, at + 1)
}

// Pitches count semitones from a C.
pub spec fn ends_on_c(song: Song, line: [PartnerStep]) -> Bool {
  line.last() is some(last) and song.scale.pitch(last) % 12 == 0
}

pub spec fn steps_to_last_c(song: Song, line: [PartnerStep]) -> Bool {
  ends_on_c(song, line)
    and line.size >= 2
    and (line[line.size - 1] - line[line.size - 2]).abs() == 1
}

// How often the line has this flaw.
pub spec fn count(song: Song, line: [PartnerStep], flaw: Flaw) -> Int {
  opaque

  match flaw {
    :breaks(rule) => breaks_from(song, line, rule, 0)
    :no_last_c => Int(not ends_on_c(song, line))
    :no_step_to_last_c => Int(not steps_to_last_c(song, line))
  }
}

// The rules come first, by rank. Then comes ending on C, and then stepping to it.
pub spec fn is_graver(book: Rulebook, one: Flaw, other: Flaw) -> Bool {
  match one {
    :breaks(higher) => if other is :breaks(lower) { book.outranks(higher, lower) } else { true }
    :no_last_c => other == :no_step_to_last_c
    :no_step_to_last_c => false
  }
}

// This is the first flaw in which the two lines differ, and `line` has more of it.
pub spec fn is_worse_by(song: Song, line: [PartnerStep], other: [PartnerStep], flaw: Flaw) -> Bool {
  opaque

  count(song, line, flaw) > count(song, other, flaw) and every graver: Flaw {
    if is_graver(song.rulebook, graver, flaw) {
      count(song, line, graver) == count(song, other, graver)
    }
  }
}

// The two first differ at this beat, where the partner prefers the note that `line` has.
pub spec fn is_tastier_at(song: Song, line: [PartnerStep], other: [PartnerStep], at: Int) -> Bool {
  line.size == other.size == song.melody.size
    and 0 <= at < line.size
    and line[..at] == other[..at]
    and line[at] != other[at]
    and spot_on(song, line, at).prefers(line[at], other[at])
}

pub spec fn is_better(song: Song, line: [PartnerStep], other: [PartnerStep]) -> Bool {
  opaque

  if every flaw: Flaw { count(song, line, flaw) == count(song, other, flaw) } {
    any at in 0..line.size { is_tastier_at(song, line, other, at) }
  } else {
    any flaw: Flaw { is_worse_by(song, other, line, flaw) }
  }
}

// Of all the lines that are made of choices and begin with `start`, this is the best.
pub spec fn is_best_after(song: Song, start: [PartnerStep], line: [PartnerStep]) -> Bool {
  opaque

  goes_on_from(song, start, line) and every other: List<PartnerStep> {
    if goes_on_from(song, start, other) and other != line {
      is_better(song, line, other) and not is_better(song, other, line)
    }
  }
}

pub spec fn goes_on_from(song: Song, start: [PartnerStep], line: [PartnerStep]) -> Bool {
  is_made_of_choices(song, line) and start.size <= line.size and line[..start.size] == start
}

// The best line with the same earlier notes, and `note` at this beat, is worse by this flaw.
pub spec fn is_drawback(
  song: Song,
  line: [PartnerStep],
  at: Int,
  note: PartnerStep,
  flaw: Flaw,
) -> Bool {
  opaque

  0 <= at < line.size and any rival: List<PartnerStep> {
    is_best_after(song, line[..at] + [note], rival) and is_worse_by(song, rival, line, flaw)
  }
}
