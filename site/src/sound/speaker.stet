// The page's way to make a sound. It's a port so that tests can hear what's played.
import browser
import ./synth { Chord, Synth }

pub port Speaker {
  play(chord: Chord)

  // Ends all that's sounding. Later chords sound as usual.
  hush()

  // A phone allows sound only once a finger has lifted, which is after its first note was played.
  wake()
}

// A browser allows sound only after a click or a key press, so these are made for the first note.
var audio: AudioContext? = none
var voices: Synth? = none

pub data WebSpeaker {}

pub WebSpeaker is Speaker {
  fn play(self, chord: Chord) { play_aloud(chord) }
  fn hush(self) { hush_voices() }
  fn wake(self) { resume() }
}

fn play_aloud(chord: Chord) {
  resume()
  if edit @voices is some(synth) { synth.play(chord) }
}

fn hush_voices() {
  if edit @voices is some(synth) { synth.hush() }
}

action resume() {
  overlap if running

  if not window.supports("AudioContext") { return }
  context = @audio else AudioContext()
  if @audio is none {
    @audio = context
    @voices = Synth(context)
  }

  await context.resume()
}
