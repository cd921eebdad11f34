// The things that can go from under a finger, and the shield that each leaves behind.
import browser
import page { Rect }
import ./shield

// Mark any other that a press closes or scrolls away with `data-fleeting`.
table Fleeting | selector: Str {
  dialog       | "dialog"
  toast        | ".toasts"
  marked       | "[data-fleeting]"
}

type Press = pointer | keyboard
type Reach = nowhere | its_own_place | whole_page

// How much is shielded after a press on one of them.
table reach(pressed: Fleeting, by: Press) -> Reach {
  // A dialog's backdrop covers the page, and closes it too.
  :dialog | _         => :whole_page

  // The focus goes back to where it was, which could be any button.
  :toast  | :keyboard => :whole_page

  // `follow_toasts` shields its place, however it goes.
  :toast  | :pointer  => :nowhere

  // A second tap would land on whatever takes its place, but a second Enter wouldn't.
  :marked | :pointer  => :its_own_place
  :marked | :keyboard => :nowhere
}

// These hear a press before any control does.
task follow_presses {
  window.on_pointerdown(event => shield.screen_pointer(event), capture: true)
  window.on_click(click => if shield.screen_click(click) { shield_pressed(click) }, capture: true)
}

fn shield_pressed(click: browser.PointerEvent) {
  by = if shield.has_pointer(click) { Press.pointer } else { Press.keyboard }
  for kind in Fleeting.all {
    pressed = shield.target_in(kind.selector, click) else continue
    match reach(kind, by) {
      :nowhere => {}
      :its_own_place => shield.raise(kind.selector, :area(box_of(pressed)))
      :whole_page => shield.raise(kind.selector, :whole_page)
    }
  }
}

// A toast also goes by itself, and by then it's too late to measure. So each change to the list
// shields the place that the list had before. That includes an arrival, since a new toast can
// replace an older one. If none has gone, the list still covers that place, and takes its presses.
task follow_toasts {
  await next_draw()
  list =
    document.query_selector(Fleeting.toast.selector) else panic("the page has a list of toasts")
  measure_toasts(list)
  MutationObserver(_ => shield_toasts(list)).observe(list, child_list: true)
}

// Only the height is kept. The list stands on the foot of the window, which moves as a phone's
// browser hides its bars.
var last_toasts_height = 0.0

fn shield_toasts(list: browser.Element) {
  (box, height) = (box_of(list), @last_toasts_height)
  last_place = Rect { ..box, y: box.y + box.height - height, height }
  shield.raise(Fleeting.toast.selector, :area(last_place))
  measure_toasts(list)
}

action measure_toasts(list: browser.Element) {
  restart if running

  _ = await Window.next_frame()
  @last_toasts_height = if list.child_element_count == 0 { 0.0 } else { box_of(list).height }
}

fn box_of(element: browser.Element) -> Rect {
  box = element.get_bounding_client_rect()
  Rect { x: box.x, y: box.y, width: box.width, height: box.height }
}
