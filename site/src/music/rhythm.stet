// The player's notes, and how they're timed.
import ./scale { PlayerStep }

// The time from one note to the next, in ticks. The rules take no notice of rhythm, which is only
// kept for playing back.
pub type Ticks = Int where 1 <= it <= 26

const tick_ms = 40

pub const one_beat: Ticks = 10

// A long pause for thought is cut to about a second.
pub fn ticks_in(time: Duration) -> Ticks { ((time.ms() + tick_ms / 2) / tick_ms).clamp(1, 26) }

pub data Note { step: PlayerStep, delay: Ticks = one_beat }

pub fn Note.wait(self) -> Duration { Duration.from_ms(@delay * tick_ms) }
