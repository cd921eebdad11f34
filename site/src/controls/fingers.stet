// A finger that lands on a key may be about to scroll. So its note sounds at once, but only joins
// the song when the finger lifts.
import browser
import ../music/scale { PlayerStep }
import ../session/notes
import ../sound/chords

data Finger { id: Int, step: PlayerStep, landed: MonotonicTime, has_lifted: Bool = false }

// In the order that they landed, which is the order of their notes however they lift.
var waiting: List<Finger> = []

pub fn is_on(step: PlayerStep) -> Bool { @waiting.any(finger => finger.step == step) }

pub fn land(id: Int, step: PlayerStep) {
  beat = notes.foresee(@waiting.map(finger => finger.step) + [step]) else return
  chords.sound(beat)
  @waiting.push(Finger { id, step, landed: Clock.monotonic() })
}

// A finger may lift anywhere. The browser cancels one that it takes over to scroll or zoom.
task follow_fingers {
  window.on_pointerup(event => {
    for edit finger in @waiting {
      if finger.id == event.pointer_id { finger.has_lifted = true }
    }

    write_down_lifted()
  })

  window.on_pointercancel(event => {
    @waiting.retain(finger => finger.has_lifted or finger.id != event.pointer_id)
    write_down_lifted()
  })
}

fn write_down_lifted() {
  while @waiting.first()?.has_lifted == true {
    finger = @waiting.remove(0)
    notes.write_down(finger.step, finger.landed)
  }
}
