// A song as a short text that can go in a link, such as "minor.ABCDEFg.2j3j4t".
//
// After the scale come the rules by rank, each as a letter that's a capital if the rule is on. Then
// each note is a digit for its step and a letter for its delay. An opening adds a letter for its
// step, as in ".opening-h", and a finished song's link ends in ".finished". The partner's notes
// aren't in it, and the rules outrank an opening, so a link can't put a wrong reply in its mouth.
import ../music/duet { Song }
import ../music/rhythm { Note, Ticks }
import ../music/rulebook { Rulebook }
import ../music/rules { Rule }
import ../music/scale { PartnerStep, PlayerStep, Scale, middle_c }

const opening_mark = ".opening-"
const finished_mark = ".finished"

pub fn encode(song: Song) -> Text {
  book = song.rulebook
  rule_letters =
    book.ranking.map(rule => offset(if book.is_on(rule) { 'A' } else { 'a' }, Int(rule)))
  notes = song.melody.map(note => offset('0', note.step - middle_c) + offset('a', note.delay - 1))
  opening = song.opening.map(step => opening_mark + offset('a', step)) else ""
  ending = if song.is_finished { finished_mark } else { "" }
  "{song.scale.name}.{rule_letters.join("")}.{notes.join("")}{opening}{ending}"
}

fn offset(first: u8, places: Int) -> Text { "{Char(u8(first + places))}" }

// Reads a link or the kept song, which may be just a scale and rules. Returns none for anything
// that `encode` couldn't have written, and for a song that has no notes but is finished or has an
// opening.
pub fn decode(text: Str) -> Song? {
  claim never panics
  claim if result is some(song) and song.is_finished { not song.melody.is_empty() }
  claim if result is some(song) and song.opening is not none { not song.melody.is_empty() }

  before_mark = text.strip_suffix(finished_mark)
  (before_opening, opening_letter) = (before_mark else text).cut_text(opening_mark)
  [scale_name, rule_letters, notes] = before_opening.split('.').list() else return none
  song = Song {
    scale: try Scale.from_name(scale_name),
    rulebook: try decode_rules(rule_letters),
    melody: try decode_melody(notes),
    is_finished: before_mark is not none,
    opening: if opening_letter is some(letter) { try decode_opening(letter) } else { none },
  }

  needs_notes = song.is_finished or song.opening is not none
  if needs_notes and song.melody.is_empty() { none } else { song }
}

// A friend's link has to have notes too, or it's no duet.
pub fn decode_shared(text: Str) -> Song? {
  claim never panics
  claim if result is some(song) { not song.melody.is_empty() }

  song = try decode(text)
  if song.melody.is_empty() { none } else { song }
}

fn decode_opening(letters: [u8]) -> PartnerStep? {
  [letter] = letters else return none
  PartnerStep.of(Int(letter) - 'a')
}

fn decode_rules(letters: [u8]) -> Rulebook? {
  if letters.lower_ascii().sorted() != "abcdefg".bytes { return none }
  var book = Rulebook()
  for rank, letter in letters {
    is_on = letter is 'A'..='Z'
    rule = Rule.all[letter - if is_on { 'A' } else { 'a' }]
    book.move(rule, rank)
    book.switch(rule, is_on)
  }

  book
}

fn decode_melody(notes: [u8]) -> List<Note>? {
  var melody = List<Note>()
  for pair in notes.chunks(2) {
    [digit, letter] = pair else return none
    melody.push(Note {
      step: try PlayerStep.of(Int(digit) - '0' + middle_c),
      delay: try Ticks.of(Int(letter) - 'a' + 1),
    })
  }

  melody
}
