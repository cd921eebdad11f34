// A song as a short text that can go in a link, such as "minor.ABCDEFg.2j3j4t".
//
// After the scale come the rules by rank, each as a letter that's a capital if the rule is on. Then
// each note is a digit for its step and a letter for its delay. A finished song's link ends in
// ".finished". The partner's notes aren't in it, so a link can't put a wrong reply in its mouth.
import ../music/duet { Note, Song, Ticks }
import ../music/rulebook { Rulebook }
import ../music/rules { Rule }
import ../music/scale { PlayerStep, Scale, middle_c }

const finished_mark = ".finished"

pub fn encode(song: Song) -> Text {
  book = song.rulebook
  rule_letters =
    book.ranking.map(rule => offset(if book.is_on(rule) { 'A' } else { 'a' }, Int(rule)))
  notes = song.melody.map(note => offset('0', note.step - middle_c) + offset('a', note.delay - 1))
  ending = if song.is_finished { finished_mark } else { "" }
  "{song.scale.name}.{rule_letters.join("")}.{notes.join("")}{ending}"
}

fn offset(first: u8, places: Int) -> Text { "{Char(u8(first + places))}" }

// Returns none for anything that `encode` couldn't have written, and for a finished song that has
// no notes.
pub fn decode(text: Str) -> Song? {
  claim never panics
  claim if result is some(song) and song.is_finished { not song.melody.is_empty() }

  before_mark = text.strip_suffix(finished_mark)
  [scale_name, rule_letters, notes] = (before_mark else text).split('.').list() else return none
  song = Song {
    scale: try Scale.from_name(scale_name),
    rulebook: try decode_rules(rule_letters),
    melody: try decode_melody(notes),
    is_finished: before_mark is not none,
  }

  if song.is_finished and song.melody.is_empty() { none } else { song }
}

fn decode_rules(letters: [u8]) -> Rulebook? {
  if letters.lower_ascii().sorted() != "abcdefg".bytes { return none }
  var book = Rulebook()
  for rank, letter in letters {
    is_on = letter is 'A'..='Z'
    rule = Rule.all[letter - if is_on { 'A' } else { 'a' }]
    book.move(rule, rank)
    book.switch(rule, is_on)
  }

  book
}

fn decode_melody(notes: [u8]) -> List<Note>? {
  var melody = List<Note>()
  for pair in notes.chunks(2) {
    [digit, letter] = pair else return none
    melody.push(Note {
      step: try PlayerStep.of(Int(digit) - '0' + middle_c),
      delay: try Ticks.of(Int(letter) - 'a' + 1),
    })
  }

  melody
}
