// The two voices, built from oscillators. Nothing here is a recording.
import browser
import random

// One note from each voice, in hertz.
pub data Chord { player: F64, partner: F64, is_cornered: Bool }

// `harmonics` has the strength of each partial, and the times are in seconds.
data Timbre { harmonics: List<F64>, level: F64, attack: F64, decay: F64, pan: F64 }

// The player is plucked, and the partner is a reed. Its strong upper partials let its low notes be
// heard on a small speaker.
const harp = Timbre {
  harmonics: [1.0, 0.42, 0.2, 0.12, 0.04, 0.03],
  level: 0.3,
  attack: 0.005,
  decay: 0.5,
  pan: 0.3,
}

const bassoon = Timbre {
  harmonics: [0.7, 0.8, 1.0, 0.55, 0.4, 0.16, 0.1, 0.05],
  level: 0.27,
  attack: 0.035,
  decay: 0.6,
  pan: -0.3,
}

// By this many seconds, a note has faded to nothing.
const note_length = 4.0
const echo_length = 1.6

// Short enough to seem instant, and long enough not to click.
const hush_length = 0.05

// Every sound goes in at `entrance`, and comes out at `exit` with its echo.
data Hall { entrance: GainNode, exit: GainNode }

// Each chord has a damper, which is closed when the next one starts. Otherwise old notes would ring
// against new ones, in intervals that no rule has judged.
pub type Synth {
  context: BaseAudioContext,
  stairwell: AudioBuffer,
  limiter: DynamicsCompressorNode,
  hall: Hall,
  shut_hall: Hall? = none,
  damper: GainNode? = none,
}

pub fn Synth.new(context: BaseAudioContext) -> Synth {
  stairwell = stairwell_echo(context)
  limiter = DynamicsCompressorNode(context, threshold: -8, ratio: 10)
  limiter.connect(context.destination)
  Synth { context, stairwell, limiter, hall: Hall(context, stairwell, limiter) }
}

fn Hall.new(context: BaseAudioContext, stairwell: AudioBuffer, output: AudioNode) -> Hall {
  (entrance, exit) = (GainNode(context), GainNode(context))
  echo = ConvolverNode(context, buffer: stairwell)
  echo_level = GainNode(context, gain: 0.22)
  entrance.connect(exit)
  entrance.connect(echo)
  echo.connect(echo_level)
  echo_level.connect(exit)
  exit.connect(output)
  Hall { entrance, exit }
}

// A burst of noise that dies away is a fair likeness of a clap in a stone stairwell.
fn stairwell_echo(context: BaseAudioContext) -> AudioBuffer {
  length = (context.sample_rate * echo_length).to_int_clamped(1, 1_000_000)
  echo = AudioBuffer(length: length, number_of_channels: 2, sample_rate: context.sample_rate)
  var noise = random.new(1)
  for channel in 0..2 {
    var samples = List<F32>()
    for at in 0..length {
      fade = (1.0 - F64(at) / F64(length)).pow(4.0)
      samples.push(F32((2.0 * noise.float() - 1.0) * fade))
    }

    echo.copy_to_channel(samples, channel)
  }

  echo
}

pub fn Synth.play(edit self, chord: Chord) {
  now = @context.current_time
  if @damper is some(last) { last.gain.set_target_at_time(0, now, 0.03) }
  damper = GainNode(@context)
  damper.connect(@hall.entrance)
  @sound(harp, chord.player, now, damper)
  @sound(bassoon, chord.partner, now, damper)
  if chord.is_cornered {
    @knock(now)
    @knock(now + 0.13)
  }

  @damper = damper
}

// Fades out all that's sounding. The hall is shut for good and a new one takes its place, since
// opening it again would let out what's left of the echo.
pub fn Synth.hush(edit self) {
  if @damper.take() is none { return }
  now = @context.current_time
  @hall.exit.gain.set_value_at_time(1, now)
  @hall.exit.gain.linear_ramp_to_value_at_time(0, now + hush_length)

  // A shut hall goes on working out its echo for seconds, and too many would starve the new notes.
  if @shut_hall is some(older) { older.exit.disconnect() }
  @shut_hall = replace(edit @hall, Hall(@context, @stairwell, @limiter))
}

fn Synth.sound(self, timbre: Timbre, frequency: F64, start: F64, output: GainNode) {
  wave = PeriodicWave(@context, imag: [0.0] + timbre.harmonics)
  tone = OscillatorNode(@context, frequency: frequency, periodic_wave: wave)

  // A real note loses its brightness faster than its loudness.
  filter = BiquadFilterNode(@context, type: :lowpass, frequency: frequency * 10.0)
  filter.frequency.set_target_at_time(frequency * 3.0, start, timbre.decay)

  envelope = GainNode(@context, gain: 0)
  envelope.gain.set_value_at_time(0, start)
  envelope.gain.linear_ramp_to_value_at_time(timbre.level, start + timbre.attack)
  envelope.gain.set_target_at_time(0, start + timbre.attack, timbre.decay)

  side = StereoPannerNode(@context, pan: timbre.pan)
  tone.connect(filter)
  filter.connect(envelope)
  envelope.connect(side)
  side.connect(output)
  tone.start(start)
  tone.stop(start + note_length)
}

// A cornered doorkeeper knocks to be let out.
fn Synth.knock(self, start: F64) {
  thud = OscillatorNode(@context, type: :triangle)
  thud.frequency.set_value_at_time(320, start)
  thud.frequency.exponential_ramp_to_value_at_time(70, start + 0.06)
  envelope = GainNode(@context, gain: 0)
  envelope.gain.set_value_at_time(0.35, start)
  envelope.gain.exponential_ramp_to_value_at_time(0.001, start + 0.1)
  thud.connect(envelope)
  envelope.connect(@hall.entrance)
  thud.start(start)
  thud.stop(start + 0.1)
}
