// The staircase of notes. A step is a place on the staircase, and a scale gives each step a pitch.

// The staircase climbs from G2, which is step 0, to E5.
pub type Step = Int where 0 <= it <= 19

// The two ranges share C4 and D4.
pub type PartnerStep = Int where 0 <= it <= 11
pub type PlayerStep = Int where 10 <= it <= 19

pub const partner_steps: List<PartnerStep> = [0, 1, 2, 3, 4, 5, 6, 7, 8, 9, 10, 11]
pub const player_steps: List<PlayerStep> = [10, 11, 12, 13, 14, 15, 16, 17, 18, 19]

pub const middle_c: PlayerStep = 10

// Every scale starts on C, and is the major scale with some of its notes lowered by a semitone. The
// last is the harmonic minor.
pub table Scale | title: Str {
  major         | "Major"
  dorian        | "Dorian"
  minor         | "Minor"
  harmonic      | "Harmonic"
}

table Letter | semitones: Int {
  c          | 0
  d          | 2
  e          | 4
  f          | 5
  g          | 7
  a          | 9
  b          | 11
}

table lowers(scale: Scale, letter: Letter) -> Bool {
  :dorian   | :e or :b       => true
  :minor    | :e or :a or :b => true
  :harmonic | :e or :a       => true
  _         | _              => false
}

// The bottom step is four steps above C2.
fn letter_of(step: Step) -> Letter { Letter.all[(step + 4) % 7] }

pub fn is_c(step: Step) -> Bool { letter_of(step) == :c }

fn octave_of(step: Step) -> Int { 2 + (step + 4) / 7 }

pub fn Scale.is_flat(self, step: Step) -> Bool { lowers(self, letter_of(step)) }

// A pitch counts semitones as MIDI does, so middle C is 60.
pub fn Scale.pitch(self, step: Step) -> Int {
  natural = 12 * (octave_of(step) + 1) + letter_of(step).semitones
  if @is_flat(step) { natural - 1 } else { natural }
}

pub proof fn stairs_climb(scale: Scale, low: Step, high: Step) {
  claim if low < high { scale.pitch(low) < scale.pitch(high) }
  claim if high == low + 7 { scale.pitch(high) == scale.pitch(low) + 12 }
}

// The semitones from each note of a scale to the next, starting on C, as a musician learns them.
spec fn risers(scale: Scale) -> [Int] {
  match scale {
    :major => [2, 2, 1, 2, 2, 2, 1]
    :dorian => [2, 1, 2, 2, 2, 1, 2]
    :minor => [2, 1, 2, 2, 1, 2, 2]
    :harmonic => [2, 1, 2, 2, 1, 3, 1]
  }
}

// Together these fix every pitch, so the claims about the rules can rely on Scale.pitch.
pub proof fn stairs_are_in_tune(scale: Scale, step: Step) {
  claim scale.pitch(10) == 60
  claim if step < 19 {
    scale.pitch(step + 1) - scale.pitch(step) == risers(scale)[(step - 10).floor_mod(7)]
  }
}

// The player has every step from C4 to the top, and the partner every one from G2 to D4.
pub proof fn ranges_are_whole(step: Step) {
  claim player_steps.any(own => own == step) == (Scale.major.pitch(step) >= 60)
  claim partner_steps.any(own => own == step) == (Scale.major.pitch(step) <= 62)
  claim Scale.major.pitch(0) == 43 and Scale.major.pitch(19) == 76

  // No step is listed twice, which would spoil the count of legal notes.
  claim partner_steps.size == 12 and player_steps.size == 10
}

// In hertz, with A4 at 440 and equal semitones.
pub fn Scale.frequency(self, step: Step) -> F64 {
  440.0 * F64(2).pow(F64(@pitch(step) - 69) / 12.0)
}

// A name such as "E♭4".
pub fn Scale.note_name(self, step: Step) -> Text {
  accidental = if @is_flat(step) { "♭" } else { "" }
  "{letter_of(step).name.upper_ascii()}{accidental}{octave_of(step)}"
}
