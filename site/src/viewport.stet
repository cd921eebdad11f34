// The window's width and zoom, for the parts of the page that have to follow them.
import browser

pub var width = Window.size().0

task follow_window {
  loop {
    await Window.wait_for(["resize"])
    @width = Window.size().0
  }
}

// Whether a pinch has made the page larger than its touch screen.
pub var is_zoomed = false

task follow_pinch {
  if not Window.matches_media("(any-pointer: coarse)") { return }
  seen = window.visual_viewport else return
  @is_zoomed = seen.scale > 1.0
  seen.on_resize(_ => @is_zoomed = seen.scale > 1.0)
}
