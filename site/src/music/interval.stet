// The distance between two notes, counted both ways. Neither count is enough by itself: B up to F
// spans four steps but isn't a perfect fifth, and E♭ up to B spans eight semitones but isn't a
// sixth.
import ./promises
import ./scale { Scale, Step }

pub data Interval { steps: Int, semitones: Int }

// The order of the two notes doesn't matter.
pub fn Interval.between(scale: Scale, one: Step, other: Step) -> Interval {
  Interval { steps: (one - other).abs(), semitones: (scale.pitch(one) - scale.pitch(other)).abs() }
}

fn Interval.octaves(self) -> Int { @steps / 7 }

// What's left once whole octaves are taken out, so that a twelfth counts as a fifth.
fn Interval.simple(self) -> (Int, Int) { (@steps % 7, @semitones - 12 * @octaves()) }

// A unison counts as an octave.
pub fn Interval.is_octave(self) -> Bool { @simple() == (0, 0) }

pub fn Interval.is_fifth(self) -> Bool { @simple() == (4, 7) }

// Octaves, perfect fifths, and major and minor thirds and sixths. Between just two voices, a fourth
// is traditionally a clash.
pub fn Interval.is_consonant(self) -> Bool {
  @simple() is (0, 0) | (2, 3) | (2, 4) | (4, 7) | (5, 8) | (5, 9)
}

// Whether one voice moves this far with ease: no more than a fifth, and nothing augmented or
// diminished.
pub fn Interval.is_singable(self) -> Bool {
  (@steps, @semitones) is (0, 0) | (1, 1) | (1, 2) | (2, 3) | (2, 4) | (3, 5) | (4, 7)
}

// Each judgment allows all that it should and nothing more, by steps and semitones together.
pub proof fn intervals_are_judged_exactly(scale: Scale, one: Step, other: Step) {
  spec interval = Interval.between(scale, one, other)
  claim interval.is_octave() == promises.is_bare_octave(scale, one, other)
  claim interval.is_fifth() == promises.is_bare_fifth(scale, one, other)
  claim interval.is_consonant() == promises.is_sweet(scale, one, other)
  claim interval.is_singable() == promises.is_plain_move(scale, one, other)
}

// The number that a musician writes under a score, such as 3 for a third or a tenth.
pub fn Interval.figure(self) -> Int {
  if @steps > 0 and @steps % 7 == 0 { 8 } else { @steps % 7 + 1 }
}

// `semitones` is the size of the perfect or the major interval of that name.
table Span | semitones: Int | is_perfect: Bool {
  unison   | 0              | true
  second   | 2              | false
  third    | 4              | false
  fourth   | 5              | true
  fifth    | 7              | true
  sixth    | 9              | false
  seventh  | 11             | false
  octave   | 12             | true
}

table quality(is_perfect: Bool, extra_semitones: Int) -> Str {
  true  | 0   => "a perfect"
  false | 0   => "a major"
  false | -1  => "a minor"
  _     | 1.. => "an augmented"
  _     | _   => "a diminished"
}

// The octaves that an interval's name leaves out: one for a tenth, and none for an octave.
fn Interval.extra_octaves(self) -> Int { (@steps + 1 - @figure()) / 7 }

// A name such as "a major third", for a tenth as well.
pub fn Interval.short_name(self) -> Text {
  span = Span.all[@figure() - 1]
  extra_semitones = @semitones - 12 * @extra_octaves() - span.semitones
  "{quality(span.is_perfect, extra_semitones)} {span.name}"
}

// A name such as "a major third plus an octave".
pub fn Interval.full_name(self) -> Text {
  match @extra_octaves() {
    0 => @short_name()
    1 if @is_octave() => "two octaves"
    1 => "{@short_name()} plus an octave"
    else => "{@short_name()} plus two octaves"
  }
}
