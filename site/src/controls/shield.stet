// A press can outlast what it was meant for: it's the second half of a double tap, or it comes just
// as a message times out. So for a moment, the place that something has gone from takes no presses.
import browser
import page { Rect }

const moment = 500ms

// The things that a press can close or move. Mark any other with `data-fleeting`.
table Fleeting | selector: Str {
  toast        | ".toasts"
  dialog       | "dialog"
  marked       | "[data-fleeting]"
}

fn Fleeting.under(self, event: browser.PointerEvent) -> browser.Element? {
  event.target_element?.closest(@selector)
}

// Only a shield over the whole page stops Enter and Space, which press no point.
type Cover = whole_page | area(Rect)

// `owner` is what was there, and can be pressed if it still is.
data Shield { owner: Fleeting, cover: Cover, until: MonotonicTime }

var shields: List<Shield> = []

// A click is judged by where and when its pointer came down.
var was_pointer_stopped = false

fn raise(owner: Fleeting, cover: Cover) {
  now = Clock.monotonic()
  @shields.retain(shield => now < shield.until)
  @shields.push(Shield { owner, cover, until: now + moment })
}

fn Shield.stops(self, event: browser.PointerEvent, point: Rect?) -> Bool {
  if Clock.monotonic() >= @until or @owner.under(event) is not none { return false }
  match @cover {
    :whole_page => true
    :area(area) => point?.overlaps(area) else false
  }
}

// These hear a press before any control does.
task screen_presses {
  window.on_pointerdown(event => screen_pointer(event), capture: true)
  window.on_click(event => screen_click(event), capture: true)
}

fn screen_pointer(event: browser.PointerEvent) {
  point = Rect { x: event.client_x, y: event.client_y, width: 1.0, height: 1.0 }
  @was_pointer_stopped = @shields.any(shield => shield.stops(event, point))
  if @was_pointer_stopped { event.stop_propagation() }
}

fn screen_click(event: browser.PointerEvent) {
  has_pointer = event.detail > 0
  is_stopped = if has_pointer {
    @was_pointer_stopped
  } else {
    @shields.any(shield => shield.stops(event, none))
  }

  if is_stopped {
    event.stop_propagation()
    event.prevent_default()
    return
  }

  if Fleeting.dialog.under(event) is not none { raise(:dialog, :whole_page) }

  // The focus goes back to where it was, which could be any button.
  if Fleeting.toast.under(event) is not none and not has_pointer { raise(:toast, :whole_page) }
  if Fleeting.marked.under(event) is some(pressed) and has_pointer {
    raise(:marked, :area(box_of(pressed)))
  }
}

fn box_of(element: browser.Element) -> Rect {
  box = element.get_bounding_client_rect()
  Rect { x: box.x, y: box.y, width: box.width, height: box.height }
}

// A toast goes by itself as well as by a press, and by then it's too late to measure.
var toasts_height = 0.0

task follow_toasts {
  await next_draw()
  list =
    document.query_selector(Fleeting.toast.selector) else panic("the page has a list of toasts")
  measure_toasts(list)
  MutationObserver(_ => shield_toasts(list)).observe(list, child_list: true)
}

// The list stands on the foot of the window, which moves as a phone's browser hides its bars.
fn shield_toasts(list: browser.Element) {
  box = box_of(list)
  raise(:toast, :area(Rect {
    ..box,
    y: box.y + box.height - @toasts_height,
    height: @toasts_height,
  }))

  measure_toasts(list)
}

action measure_toasts(list: browser.Element) {
  restart if running

  _ = await Window.next_frame()
  @toasts_height = if list.child_element_count == 0 { 0.0 } else { box_of(list).height }
}
