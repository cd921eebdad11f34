// The window's width, for the parts of the page that have to follow it.
pub var width = Window.size().0

task follow_window {
  loop {
    await Window.wait_for(["resize"])
    @width = Window.size().0
  }
}
