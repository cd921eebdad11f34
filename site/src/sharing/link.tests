test "a link is written as its comment says" {
  melody: List<Note> = [Note { step: 12 }, Note { step: 13 }, Note { step: 14, delay: 20 }]
  var song = Song { scale: :minor, melody }
  song.rulebook.switch(:contrary, false)
  expect encode(song) == "minor.ABCDEFg.2j3j4t"
  expect encode(Song { ..song, is_finished: true }) == "minor.ABCDEFg.2j3j4t.finished"
  song.opening = 7
  expect encode(song) == "minor.ABCDEFg.2j3j4t.opening-h"
  expect encode(Song { ..song, is_finished: true }) == "minor.ABCDEFg.2j3j4t.opening-h.finished"
}

test "any song comes back from being kept, and from its link if it has notes" (
  scale: Scale,
  melody: List<Note>,
  changes: List<(Rule, Rule, Bool)>,
  is_finished: Bool,
  opening: PartnerStep?,
) {
  var song = Song { scale, melody, is_finished: is_finished and not melody.is_empty() }
  if not melody.is_empty() { song.opening = opening }
  for (rule, place, is_on) in changes {
    song.rulebook.move(rule, Int(place))
    song.rulebook.switch(rule, is_on)
  }

  expect decode(encode(song)) == song
  expect decode_shared(encode(song)) == if melody.is_empty() { none } else { song }
}

test "a damaged link is refused" {
  link = each(
    "",
    "major.ABCDEFG",
    "lydian.ABCDEFG.2j",
    "major.ABCDEF.2j",
    "major.ABCDEFa.2j",
    "major.ABCDEFH.2j",
    "major.ABCDEFG.2j3",
    "major.ABCDEFG.j2",
    "major.ABCDEFG.2J",
    "major.ABCDEFG.♭j",
    "major.ABCDEFG.2j.",
    "major.ABCDEFG..finished",
    "major.ABCDEFG.finished",
    "major.ABCDEFG.2j.finish",
    "major.ABCDEFG.2j.finished.",
    "major.ABCDEFG.2j.finished.finished",
    "major.ABCDEFG..opening-h",
    "major.ABCDEFG.opening-h",
    "major.ABCDEFG.2j.opening",
    "major.ABCDEFG.2j.opening-",
    "major.ABCDEFG.2j.opening-m",
    "major.ABCDEFG.2j.opening-H",
    "major.ABCDEFG.2j.opening-h.opening-h",
    "major.ABCDEFG.2j.finished.opening-h",
  )
  expect decode_shared(link) is none and decode(link) is none
}

test "whatever is accepted is just what would have been written" (rules: Text, notes: Text) {
  link = each(
    "major.{rules}.2j",
    "major.GfEdCbA.{notes}",
    "major.ABCDEFG.2j.{notes}",
    "major.ABCDEFG.2j.opening-{notes}",
  )
  if decode(link) is some(song) { expect encode(song) == link }
}
