// A press can outlast what it was meant for: it's the second half of a double tap, or it comes just
// as a message times out. So for a moment, the place that something has gone from takes no presses.
// That's the rule, and fleeting.stet says what goes, and from where.
import browser
import page { Rect }

const moment = 500ms

// Only a shield over the whole page stops Enter and Space, which press no point.
pub type Cover = whole_page | area(Rect)

// `owner` is the selector of what was there, which can be pressed if it still is.
data Shield { owner: Text, cover: Cover, until: MonotonicTime }

var shields: List<Shield> = []

// A click is judged by where and when its pointer came down.
var was_pointer_stopped = false

pub fn raise(owner: Str, cover: Cover) {
  now = Clock.monotonic()
  @shields.retain(shield => now < shield.until)
  @shields.push(Shield { owner, cover, until: now + moment })
}

fn Shield.stops(self, event: browser.PointerEvent, point: Rect?) -> Bool {
  if Clock.monotonic() >= @until or target_in(@owner, event) is not none { return false }
  match @cover {
    :whole_page => true
    :area(area) => point?.overlaps(area) else false
  }
}

// The element with this selector that a press is on or inside, if there is one.
pub fn target_in(selector: Str, event: browser.PointerEvent) -> browser.Element? {
  event.target_element?.closest(selector)
}

// A click that counts no presses came from the keyboard or a screen reader.
pub fn has_pointer(click: browser.PointerEvent) -> Bool { click.detail > 0 }

pub fn screen_pointer(event: browser.PointerEvent) {
  point = Rect { x: event.client_x, y: event.client_y, width: 1.0, height: 1.0 }
  @was_pointer_stopped = @shields.any(shield => shield.stops(event, point))
  if @was_pointer_stopped { event.stop_propagation() }
}

// Returns whether the click gets through.
pub fn screen_click(click: browser.PointerEvent) -> Bool {
  is_stopped = if has_pointer(click) {
    @was_pointer_stopped
  } else {
    @shields.any(shield => shield.stops(click, none))
  }

  if is_stopped {
    click.stop_propagation()
    click.prevent_default()
  }

  not is_stopped
}
