// What the partner says about its choices.
import ./beat { Beat }
import ./duet { Song }
import ./partner
import ./promises { Spot, spot_at }
import ./rules { Rule, Turn, turn_for }
import ./scale { PartnerStep, partner_steps }
import ./truth

part speech_lemmas

pub data Speech { headline: Text, reason: Text }

// At any beat of any duet, what it says about any note in its range is true of the duet's notes.
pub proof fn every_word_is_true(song: Song, at: Int, note: PartnerStep) {
  require 0 <= at < song.melody.size

  spec beats = song.duet()
  spec (spot, beat) = (spot_at(song, beats, at), beats[at])
  spec said = discuss(beat, song.rulebook.active(), note)
  claim if note == beat.reply { truth.explains(spot, beat, said) }
  claim if note != beat.reply { truth.excuses(spot, beat, note, said) }
  claim truth.measures(spot, note, measure(beat.turn, note))

  if note != beat.reply {
    excuse_is_true(spot, beat, note)
  } else if not beat.is_asked_for() {
    explanation_is_true(spot, beat)
  }

  measure_is_true(spot, note)
}

fn explain(beat: Beat, ranked: [Rule]) -> Speech {
  if beat.is_cornered() { return confess(beat, ranked) }
  Speech { headline: describe_move(beat, ranked), reason: give_reason(beat, ranked) }
}

// Why the partner did or didn't answer with `step`.
pub fn discuss(beat: Beat, ranked: [Rule], step: PartnerStep) -> Speech {
  claim never panics

  if step == beat.reply { return explain(beat, ranked) }
  broken = partner.broken_rules(beat.turn, ranked, step)
  reason = if hindsight(beat, step) is some(drawback) {
    drawback
  } else if broken.is_empty() and beat.is_asked_for() {
    "It’s perfectly legal, but you asked for {reply_name(beat)}."
  } else if broken.is_empty() {
    "It’s perfectly legal. I just like {reply_name(beat)} better."
  } else {
    "It would {objections(beat.turn, broken, step)}."
  }

  Speech { headline: "Why not {beat.turn.scale.note_name(step)}?", reason }
}

// The interval between the two voices, by name and by both counts.
pub fn measure(turn: Turn, step: PartnerStep) -> Text {
  claim never panics

  harmony = turn.harmony(step)
  notes = "{turn.scale.note_name(step)} and {player_name(turn)}"
  steps = harmony.steps.with_noun("step", "steps")
  semitones = harmony.semitones.with_noun("semitone", "semitones")
  "{notes} make {harmony.full_name()}: {steps}, {semitones}."
}

fn confess(beat: Beat, ranked: [Rule]) -> Speech {
  offenses = objections(beat.turn, beat.broken, beat.reply)
  plea = "No note is legal. {reply_name(beat)} does the least harm, though it has to {offenses}."
  Speech {
    headline: "Cornered! I break {quote_rules(beat.broken)}.",
    reason: if regret(beat, ranked) is some(drawback) { "{plea} {drawback}" } else { plea },
  }
}

// Why it passed over its favorite choice, if it did.
fn regret(beat: Beat, ranked: [Rule]) -> Text? {
  hindsight(beat, partner.choose_reply(beat.turn, ranked))
}

// Why it passed over this step, if it's a choice that it would have preferred.
fn hindsight(beat: Beat, step: PartnerStep) -> Text? {
  name = beat.turn.scale.note_name(step)
  match try beat.drawbacks.get(step) {
    :breaks(rule) => "With {name}, I’d break “{rule.title}” more often."
    :no_last_c => "With {name}, I wouldn’t end on C."
    :no_step_to_last_c => "With {name}, I wouldn’t step to my last C."
  }
}

fn describe_move(beat: Beat, ranked: [Rule]) -> Text {
  (turn, name) = (beat.turn, reply_name(beat))
  if turn.before is none {
    return "You begin on {player_name(turn)}, so I begin on {name}."
  }

  climb = turn.partner_climb(beat.reply)
  (your_way, my_way) = (direction(turn.player_climb()), direction(climb))
  if ranked.has(:step_back) and turn.owed_climb() is not none {
    return "I’ve just leapt, so I step back {my_way} to {name}."
  }

  match turn.motion(beat.reply) {
    :opposite if ranked.has(:contrary) => "You go {your_way}, so I go {my_way} to {name}."
    :opposite => "You go {your_way}, and I happen to go {my_way} to {name}."
    :same_way => "You go {your_way}, and I come along to {name}."
    :partner_waits => "You go {your_way}, but I stay on {name}."
    :player_waits if climb == 0 => "You stay put, and I stay on {name}."
    :player_waits => "You stay put, so I wander {my_way} to {name}."
  }
}

fn give_reason(beat: Beat, ranked: [Rule]) -> Text {
  if beat.is_asked_for() { return "You asked for {reply_name(beat)}." }
  turn = beat.turn
  legal_count = partner.legal_replies(turn, ranked).size
  choice = if regret(beat, ranked) is some(drawback) {
    drawback
  } else if legal_count == 1 {
    "{reply_name(beat)} is my only legal note."
  } else {
    "Of my {legal_count} legal notes, I like {reply_name(beat)} best."
  }

  if ranked.has(:contrary) and is_out_of_stairs(turn) {
    return "I can’t go any further {direction(-turn.player_climb())}. {choice}"
  }

  wish = beat.opening else partner.first_wish(turn, ranked)
  rule = partner.broken_rules(turn, ranked, wish).first() else return choice
  wanted = if beat.opening is none { "I wanted" } else { "You asked for" }
  "{wanted} {turn.scale.note_name(wish)}, but it would {objection(turn, rule, wish)}. {choice}"
}

fn is_out_of_stairs(turn: Turn) -> Bool {
  turn.player_climb() != 0 and not partner_steps.any(step => turn.motion(step) == :opposite)
}

fn objections(turn: Turn, broken: [Rule], step: PartnerStep) -> Text {
  in_a_list(broken.map(rule => objection(turn, rule, step)))
}

// What's wrong with a step that breaks this rule, worded to follow "would".
fn objection(turn: Turn, rule: Rule, step: PartnerStep) -> Text {
  match rule {
    :sweet => "clash with your {player_name(turn)} ({turn.harmony(step).short_name()})"
    :below if step == turn.player => "share your step"
    :below if turn.before is some(last) and last.partner > last.player => "stay above you"
    :below if turn.before?.partner == step => "let you pass me on the stairs"
    :below => "pass you on the stairs"
    :fifths => "repeat a bare fifth"
    :octaves if has_unison(turn, step) => "repeat an octave (a unison counts as one)"
    :octaves => "repeat an octave"
    :singable => "make an awkward jump ({turn.stride(step).full_name()})"
    :step_back => "skip the step back from my leap"
    :contrary => "follow you {direction(turn.player_climb())}"
  }
}

// Whether the two would share a step on this beat, or did on the last.
fn has_unison(turn: Turn, step: PartnerStep) -> Bool {
  step == turn.player or (turn.before is some(last) and last.partner == last.player)
}

fn reply_name(beat: Beat) -> Text { beat.turn.scale.note_name(beat.reply) }

fn player_name(turn: Turn) -> Text { turn.scale.note_name(turn.player) }

fn direction(climb: Int) -> Str {
  if climb > 0 { "up" } else { "down" }
}

pub fn quote_rules(quoted: [Rule]) -> Text { in_a_list(quoted.map(rule => "“{rule.title}”")) }

// Joins phrases as in "a, b and c".
fn in_a_list(phrases: [Text]) -> Text {
  last = phrases.last() else return ""
  if phrases.size == 1 { return last }
  "{phrases[..phrases.size - 1].join(", ")} and {last}"
}
