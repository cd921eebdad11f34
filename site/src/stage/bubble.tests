import random
import test_tabs { BrowserTab, css, open_tab }
import ../helpers { SilentSpeaker, headline, open_phone, play_keys, show_beat, standing }
import ../music/duet { Song }
import ../music/rhythm { Note }
import ../music/rules { Rule }
import ../music/scale { PartnerStep, Scale, partner_steps, player_steps }
import ../sharing/link
import ../sound/speaker { Speaker }

with test_tabs, Speaker = SilentSpeaker {}

test "the partner answers a key at once, and says why" {
  tab = open_tab("/")
  expect headline(tab) == "I’m Contra, and I disagree."
  play_keys(tab, "df")
  expect standing(tab) == "F4 A2"
  expect tab.texts(css(".bubble p")) == [
    "You go up, so I go down to A2.",
    "I wanted B2, but it would clash with your F4 (a diminished fifth). A2 is my only legal note.",
    "A2 and F4 make a minor sixth plus an octave: 12 steps, 20 semitones.",
  ]
}

test "the partner calls two octaves just that" {
  tab = open_tab("/")
  play_keys(tab, "j")
  expect tab.texts(css(".measure")) == ["B2 and B4 make two octaves: 14 steps, 24 semitones."]
  tab.click("Clear")
  play_keys(tab, "d")
  expect tab.texts(css(".measure"))
    == ["C3 and E4 make a major third plus an octave: 9 steps, 16 semitones."]
}

test "a rising scale corners the partner, which names the rule" {
  tab = open_tab("/")
  play_keys(tab, "asdfgh")
  expect headline(tab) == "Cornered! I break “Be contrary”."
  expect standing(tab) == "A4 C3"
}

fn expect_bubble_to_hold_its_words(tab: BrowserTab) {
  bubble = tab.bounding_box(css(".bubble"))
  for line in tab.bounding_boxes(css(".bubble p, .bubble button")) {
    expect bubble.y <= line.y and line.y + line.height <= bubble.y + bubble.height
    expect bubble.x <= line.x and line.x + line.width <= bubble.x + bubble.width
  }
}

test "on a phone, the bubble holds a confession of two rules" {
  tab = open_tab("/#dorian.GCDABEF.1j5j1j2j1j0j6j7j")
  tab.resize(360, 740)
  expect tab.count(css(".label.broken")) == 2
  expect_bubble_to_hold_its_words(tab)
}

test "at any size, the bubble holds the longest speeches, and the keys stay put" {
  set_time_limit(120s)
  songs = songs_with_shuffled_rules(is_finished: each(false, true))
  (song, at, step) = wordiest(songs, beats: 12, is_asked: each(false, true))
  beat = song.duet()[at]
  (quiet, tab) = (open_tab("/"), open_tab("/#{link.encode(song)}"))
  show_beat(tab, at + 1)
  if step != beat.reply {
    tab.press_in("Ask about {song.scale.note_name(step)}", "enter")
  }

  expect headline(tab) == speech.discuss(beat, song.rulebook.active(), step).headline
  expect_fit_at_any_size(tab, quiet)
}

test "at any size, the bubble holds an opening's buttons under the longest speeches" {
  set_time_limit(120s)
  is_asked = each(false, true)
  (song, _, step) = wordiest(songs_with_openings(), beats: 1, is_asked: is_asked)

  // Buttons are larger on a touch screen.
  (quiet, tab) = (open_phone(1280, 800), open_phone(1280, 800, address: "/#{link.encode(song)}"))
  show_beat(tab, 1)
  tab.press_in("Ask about {song.scale.note_name(step)}", "enter")
  expect tab.is_visible("Let Contra choose") and tab.is_visible("Begin here") == is_asked
  expect_fit_at_any_size(tab, quiet)
}

// `quiet` is a tab in which nothing has been played.
fn expect_fit_at_any_size(tab: BrowserTab, quiet: BrowserTab) {
  tall = [320, 360, 414, 500, 700, 810, 1130, 1180, 1440].map(width => (width, 900))
  for (width, height) in tall + [(1366, 768), (1440, 600)] {
    for each_tab in [quiet, tab] { each_tab.resize(width, height) }
    expect_bubble_to_hold_its_words(tab)
    expect tab.bounding_box(css(".keys")).y == quiet.bounding_box(css(".keys")).y
    expect not tab.bounding_box(css(".bubble")).overlaps(tab.bounding_box(css(".contra .face")))
  }
}

// Of these songs, the one that has the most to say at one of its first `beats`, about the reply or
// about a step that's asked about.
fn wordiest(songs: [Song], beats: Size, is_asked: Bool) -> (Song, Int, PartnerStep) {
  var best: (Song, Int, PartnerStep) = (Song {}, 0, 0), most = 0
  for song in songs {
    for at, beat in song.duet()[..beats] {
      for step in partner_steps.filter(step => (step != beat.reply) == is_asked) {
        said = speech.discuss(beat, song.rulebook.active(), step)
        size = said.headline.size + said.reason.size + speech.measure(beat.turn, step).size
        if size > most { (best, most) = ((song, at, step), size) }
      }
    }
  }

  best
}

fn songs_with_shuffled_rules(is_finished: Bool) -> List<Song> {
  var chance = random.new(1)
  List.filled_by(2000, _ => {
    var song = Song { scale: Scale.all[chance.below(Scale.all.size)], is_finished }
    for rule in Rule.all { song.rulebook.move(rule, chance.below(Rule.all.size)) }
    song.melody = List.filled_by(12, _ => Note { step: player_steps[chance.below(10)] })
    song
  })
}

fn songs_with_openings() -> List<Song> {
  var chance = random.new(1)
  List.filled_by(2000, _ => Song {
    scale: Scale.all[chance.below(Scale.all.size)],
    melody: List.filled_by(4, _ => Note { step: player_steps[chance.below(10)] }),
    is_finished: true,
    opening: partner_steps[chance.below(12)],
  })
}
