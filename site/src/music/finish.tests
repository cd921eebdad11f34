import random
import ./helpers { melody, replies, step_named }
import ./rhythm { Note }
import ./scale { PartnerStep, PlayerStep, Scale, partner_steps, player_steps }
import ./tunes { Tune }

fn finished(names: Str) -> Song { Song { melody: melody(names), is_finished: true } }

// The numbers of the beats where the partner is cornered, counting from 1.
fn corners(beats: [Beat]) -> List<Int> {
  List.filled_by(beats.size, at => at + 1).filter(number => beats[number - 1].is_cornered())
}

fn changes(song: Song) -> List<Text> {
  improvised = song.improvised()
  var found = List<Text>()
  for at, beat in song.duet() {
    (from, to) = (song.scale.note_name(improvised[at].reply), song.scale.note_name(beat.reply))
    if from != to { found.push("{at + 1}: {from} to {to}") }
  }

  found
}

test "a finished line steps to a last C" { expect replies(finished("E4 D4 C4")) == "A2 B2 C3" }

test "a finished line avoids a corner, and follows the rules and the scale" {
  var song = finished("E4 F4 G4 A4")
  expect replies(song) == "G3 F3 E3 C3" and corners(song.duet()).is_empty()
  expect replies(Song { ..song, scale: :minor }) == "G3 F3 E♭3 C3"
  song.rulebook.switch(:contrary, false)
  expect replies(song) == "C3 D3 B2 C3"
}

test "Ode to Joy loses its corner, and ends on C" {
  song = Song { melody: Tune.ode.melody(), is_finished: true }
  expect corners(song.improvised()) == [18] and corners(song.duet()).is_empty()
  expect changes(song)
    == ["17: G2 to C3", "27: E3 to C3", "28: F3 to D3", "29: A3 to E3", "30: A3 to C3"]
}

test "Joy to the World takes one corner to be spared two" {
  song = Song { melody: Tune.carol.melody(), is_finished: true }
  expect corners(song.improvised()).size == 2 and corners(song.duet()) == [7]
  expect changes(song) == ["7: B3 to G3"]
}

test "if no line of choices ends on C, none is forced to" {
  song = finished("G4 F4 E4 D4 C4")
  expect replies(song) == "C3 D3 E3 F3 A3" and song.duet() == song.improvised()
}

test "a song of one note or none can be finished" {
  expect replies(finished("")) == ""
  expect replies(finished("E4")) == "C3" and replies(finished("D4")) == "B2"
}

test "a finished line begins with the opening, as does the one that it's compared with" {
  song = Song { ..finished("E4 F4 G4 A4"), opening: step_named("A3") }
  expect replies(song) == "A3 F3 E3 C3" and changes(song) == ["4: D3 to C3"]
}

test "hindsight doesn't overrule an opening that leads to a corner, or misses C" {
  song = Song { ..finished("E4 F4 G4 A4"), opening: step_named("C3") }
  expect replies(song) == "C3 A2 G2 C3" and corners(song.duet()) == [4]
  expect replies(Song { ..finished("E4"), opening: step_named("G3") }) == "G3"
}

// The model lists every line of choices, and judges each as README.md says. It takes only the
// table of rules from the code.
data Line { notes: List<PartnerStep> = [], turns: List<Turn> = [] }

fn every_line(song: Song) -> List<Line> {
  var lines: List<Line> = [Line {}]
  for at, note in song.melody {
    lines = lines.flat_map(line => {
      before = line.turns.last().map(last => last.stance_after(line.notes[at - 1]))
      turn = Turn { scale: song.scale, before, player: note.step }
      model_choices(turn, song.rulebook.active())
        .map(reply => Line { notes: line.notes + [reply], turns: line.turns + [turn] })
    })
  }

  begun = lines.filter(line => line.notes.first() == song.opening)
  if begun.is_empty() { lines } else { begun }
}

fn model_choices(turn: Turn, ranked: [Rule]) -> List<PartnerStep> {
  harms = partner_steps.map(reply => {
    is_obliging = ranked.has(:contrary) and turn.motion(reply) != :opposite
    (ranked.map(rule => turn.breaks(rule, reply)), is_obliging)
  })

  least = harms.min() else panic("there are twelve")
  partner_steps.filter(reply => harms[reply] == least)
}

// The breaks of each active rule, whether it misses C, and whether it misses the step to C.
fn Line.faults(self, song: Song) -> (List<Int>, Bool, Bool) {
  beats = List.filled_by(@notes.size, at => (@turns[at], @notes[at]))
  breaks =
    song.rulebook.active().map(rule => beats.count(((turn, note)) => turn.breaks(rule, note)))
  last = @notes[@notes.size - 1]
  ends_on_c = song.scale.note_name(last).starts_with("C")
  by_step = @notes.get(@notes.size - 2) is some(before) and (before - last).abs() == 1
  (breaks, not ends_on_c, not (ends_on_c and by_step))
}

// Two choices never differ in whether they're opposite, while that matters.
fn Line.taste_at(self, at: Int) -> (Bool, Int, Int, Int) {
  note = @notes[at]
  move = (note - (@notes.get(at - 1) else note)).abs()
  (move != 1, move, (note - 3).abs(), note)
}

fn best_of(song: Song, lines: [Line]) -> Line {
  best = lines.min_by(line => {
    (line.faults(song), List.filled_by(line.notes.size, at => line.taste_at(at)))
  })

  best else panic("there's a line")
}

fn expect_model_to_agree(song: Song) {
  lines = every_line(song)
  (beats, best) = (song.duet(), best_of(song, lines))
  expect beats.map(beat => beat.reply) == best.notes
  expect beats.map(beat => beat.turn) == best.turns
  for at, beat in beats {
    alike = lines.filter(line => line.notes[..at] == best.notes[..at])
    for note in partner_steps {
      rivals =
        alike.filter(line => line.notes[at] == note and line.taste_at(at) < best.taste_at(at))
      expect beat.drawbacks.get(note) == model_drawback(song, rivals, best)
    }
  }
}

fn model_drawback(song: Song, rivals: [Line], sung: Line) -> Flaw? {
  if rivals.is_empty() { return none }
  (theirs, ours) = (best_of(song, rivals).faults(song), sung.faults(song))
  for rank, rule in song.rulebook.active() {
    if theirs.0[rank] != ours.0[rank] { return Flaw.breaks(rule) }
  }

  if theirs.1 != ours.1 { Flaw.no_last_c } else { Flaw.no_step_to_last_c }
}

type ShortMelody = List<PlayerStep> where 1 <= it.size <= 4

test "the finished line and its drawbacks are the model's, under any rules" (
  scale: Scale,
  steps: ShortMelody,
  changes: List<(Rule, Rule, Bool)>,
  opening: PartnerStep,
) {
  set_time_limit(120s)
  var song = Song { scale, melody: steps.map(step => Note { step }), is_finished: true }
  for (rule, place, is_on) in changes {
    song.rulebook.move(rule, Int(place))
    song.rulebook.switch(rule, is_on)
  }

  expect_model_to_agree(song)
  expect_model_to_agree(Song { ..song, opening })
}

// With most rules on there are few lines, so these songs can be long enough for several corners.
test "the finished line and its drawbacks are the model's, in longer songs" {
  set_time_limit(120s)
  var chance = random.new(each(1, 2, 3, 4))
  for round in 0..25 {
    var song = Song { scale: Scale.all[chance.below(4)], is_finished: true }
    for rule in Rule.all { song.rulebook.move(rule, chance.below(7)) }
    song.melody = List.filled_by(9, _ => Note { step: player_steps[chance.below(10)] })
    expect_model_to_agree(song)
    expect_model_to_agree(Song { ..song, opening: partner_steps[round % 12] })
  }
}
