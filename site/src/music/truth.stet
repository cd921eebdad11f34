// Each sentence that the partner can say, with what has to be so for it to be true. Like
// promises.stet, this is only for claims. It takes the names of notes and intervals from the code,
// and tests check every one of those.
import ./beat { Beat }
import ./interval { Interval }
import ./promises { Spot }
import ./rules { Rule }
import ./scale { PartnerStep, Scale, Step, partner_steps }
import ./speech { Speech }

const bottom_note = 0
const top_note = 11

spec fn way(spot: Spot, from: Step, to: Step) -> Str {
  rise = spot.scale.pitch(to) - spot.scale.pitch(from)
  if rise > 0 { "up" } else if rise < 0 { "down" } else { "nowhere" }
}

spec fn is_unison(scale: Scale, one: Step, other: Step) -> Bool {
  scale.pitch(one) == scale.pitch(other)
}

// How it moved, when it isn't cornered. It gives a rule as the cause only while that rule is on.
pub spec fn tells_move(spot: Spot, reply: PartnerStep, said: Str) -> Bool {
  opaque

  (yours, mine) = (spot.scale.note_name(spot.player), spot.scale.note_name(reply))
  last = spot.last else return said == "You begin on {yours}, so I begin on {mine}."
  (your_way, my_way) = (way(spot, last.player, spot.player), way(spot, last.partner, reply))
  if spot.rulebook.is_on(:step_back) and spot.note_owed() == reply {
    said == "I’ve just leapt, so I step back {my_way} to {mine}."
  } else if spot.goes_opposite(reply) and spot.rulebook.is_on(:contrary) {
    said == "You go {your_way}, so I go {my_way} to {mine}."
  } else if spot.goes_opposite(reply) {
    said == "You go {your_way}, and I happen to go {my_way} to {mine}."
  } else if spot.follows(reply) {
    said == "You go {your_way}, and I come along to {mine}."
  } else if spot.player != last.player {
    reply == last.partner and said == "You go {your_way}, but I stay on {mine}."
  } else if reply == last.partner {
    said == "You stay put, and I stay on {mine}."
  } else {
    said == "You stay put, so I wander {my_way} to {mine}."
  }
}

// How a note offends against a rule that it breaks. A run of fifths or octaves may be any length,
// so these words don't count it.
pub spec fn offense(spot: Spot, rule: Rule, note: PartnerStep) -> Text {
  opaque

  scale = spot.scale
  harmony = Interval.between(scale, note, spot.player).short_name()
  jump = Interval.between(scale, spot.last?.partner else note, note).full_name()
  was_above = spot.last is some(last) and scale.pitch(last.partner) > scale.pitch(last.player)
  has_unison = is_unison(scale, note, spot.player)
    or (spot.last is some(last) and is_unison(scale, last.partner, last.player))
  match rule {
    :sweet => "clash with your {scale.note_name(spot.player)} ({harmony})"
    :below if scale.pitch(note) == scale.pitch(spot.player) => "share your step"
    :below if was_above => "stay above you"
    :below if spot.last?.partner == note => "let you pass me on the stairs"
    :below => "pass you on the stairs"
    :fifths => "repeat a bare fifth"
    :octaves if has_unison => "repeat an octave (a unison counts as one)"
    :octaves => "repeat an octave"
    :singable => "make an awkward jump ({jump})"
    :step_back => "skip the step back from my leap"
    :contrary => "follow you {way(spot, spot.last?.partner else note, note)}"
  }
}

// Its reason for passing over a choice that it prefers, if it has one. Which notes have one is in
// Spot.is_well_answered, and what each flaw says of the whole line is in judging.is_drawback.
pub spec fn hindsight(spot: Spot, beat: Beat, note: PartnerStep) -> Text? {
  opaque

  name = spot.scale.note_name(note)
  match try beat.drawbacks.get(note) {
    :breaks(rule) => "With {name}, I’d break “{rule.title}” more often."
    :no_last_c => "With {name}, I wouldn’t end on C."
    :no_step_to_last_c => "With {name}, I wouldn’t step to my last C."
  }
}

// The note that it says it likes best is its favorite, and never just the one that it sang.
pub spec fn choice(spot: Spot, beat: Beat, favorite: PartnerStep) -> Text {
  opaque

  if hindsight(spot, beat, favorite) is some(regret) { return regret }
  mine = spot.scale.note_name(favorite)
  count = partner_steps.count(note => spot.is_legal(note))
  if count == 1 {
    "{mine} is my only legal note."
  } else {
    "Of my {count} legal notes, I like {mine} best."
  }
}

// The note that the partner likes best of all, rules aside.
pub spec fn is_dearest(spot: Spot, wish: PartnerStep) -> Bool {
  opaque

  every other: PartnerStep { other == wish or spot.prefers(wish, other) }
}

// The way that the partner should go to be contrary, if it's at that end of its range.
pub spec fn dead_end(spot: Spot) -> Str? {
  opaque

  last = try spot.last
  if spot.player > last.player and last.partner == bottom_note { return "down" }
  if spot.player < last.player and last.partner == top_note { return "up" }
  none
}

// It names the highest rule that bars the player's opening, or else its own wish.
pub spec fn reason(spot: Spot, beat: Beat, favorite: PartnerStep, wish: PartnerStep) -> Text {
  opaque

  ending = choice(spot, beat, favorite)
  if spot.rulebook.is_on(:contrary) and dead_end(spot) is some(barred_way) {
    return "I can’t go any further {barred_way}. {ending}"
  }

  if spot.opening is some(asked) and spot.rules_broken_by(asked).first() is some(bar) {
    return "You asked for {spot.scale.note_name(asked)}, but it would {offense(spot, bar, asked)}. {ending}"
  }

  rule = spot.rules_broken_by(wish).first() else return ending
  "I wanted {spot.scale.note_name(wish)}, but it would {offense(spot, rule, wish)}. {ending}"
}

pub spec fn listing(phrases: [Text]) -> Text {
  opaque

  match phrases.size {
    0 => ""
    1 => phrases[0]
    else => "{phrases[..phrases.size - 1].join(", ")} and {phrases[phrases.size - 1]}"
  }
}

pub spec fn offenses(spot: Spot, note: PartnerStep) -> Text {
  opaque

  listing(spot.rules_broken_by(note).map(rule => offense(spot, rule, note)))
}

// What it says of its own reply. Unless that was asked for, it gives a reason just when it isn't
// its favorite choice.
pub spec fn explains(spot: Spot, beat: Beat, said: Speech) -> Bool {
  if spot.opening == beat.reply {
    return tells_move(spot, beat.reply, said.headline)
      and said.reason == "You asked for {spot.scale.note_name(beat.reply)}."
  }

  any favorite: PartnerStep {
    spot.is_favorite(favorite)
      and beat.drawbacks.has(favorite) == (favorite != beat.reply)
      and explains_beside(spot, beat, favorite, said)
  }
}

pub spec fn explains_beside(spot: Spot, beat: Beat, favorite: PartnerStep, said: Speech) -> Bool {
  reply = beat.reply
  if any note: PartnerStep { spot.is_legal(note) } {
    tells_move(spot, reply, said.headline) and any wish: PartnerStep {
      is_dearest(spot, wish) and said.reason == reason(spot, beat, favorite, wish)
    }
  } else {
    titles = listing(spot.rules_broken_by(reply).map(rule => "“{rule.title}”"))
    mine = spot.scale.note_name(reply)
    plea = "No note is legal. {mine} does the least harm, though it has to {offenses(spot, reply)}."
    said.headline == "Cornered! I break {titles}."
      and said.reason
        == if hindsight(spot, beat, favorite) is some(regret) { "{plea} {regret}" } else { plea }
  }
}

// What it says of a note that it passed over.
pub spec fn excuses(spot: Spot, beat: Beat, note: PartnerStep, said: Speech) -> Bool {
  reply = beat.reply
  said.headline == "Why not {spot.scale.note_name(note)}?"
    and if spot.opening == reply and spot.is_legal(note) {
      said.reason == "It’s perfectly legal, but you asked for {spot.scale.note_name(reply)}."
    } else if spot.is_choice(note) and spot.prefers(note, reply) {
      hindsight(spot, beat, note) == said.reason
    } else if spot.is_legal(note) {
      spot.prefers(reply, note)
        and said.reason == "It’s perfectly legal. I just like {spot.scale.note_name(reply)} better."
    } else {
      said.reason == "It would {offenses(spot, note)}."
    }
}

// The line under its speech.
pub spec fn measures(spot: Spot, note: PartnerStep, said: Str) -> Bool {
  scale = spot.scale
  (steps, semitones) =
    ((spot.player - note).abs(), (scale.pitch(spot.player) - scale.pitch(note)).abs())
  name = Interval.between(scale, note, spot.player).full_name()
  counts = "{steps.with_noun("step", "steps")}, {semitones.with_noun("semitone", "semitones")}"
  said == "{scale.note_name(note)} and {scale.note_name(spot.player)} make {name}: {counts}."
}
