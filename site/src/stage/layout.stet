// Where things go in the drawing of the staircase, in the units of its viewBox.
import ../music/scale { Scale, Step }

pub const height = 470

// The top of the lowest step.
pub const ground = 322

// A riser is as tall as its interval, so the half steps can be seen.
const semitone_height = 5

// There's a landing at each end of the stairs, for a door.
pub data Layout { step_width: Int, landing: Int }

// A small window gets narrower steps, so that the lettering needn't shrink with the drawing.
pub fn Layout.for_window(width: Int) -> Layout {
  step_width = (width / 17).clamp(22, 42)
  Layout { step_width, landing: 2 * step_width - 4 }
}

pub fn Layout.is_cramped(self) -> Bool { @step_width < 30 }

pub fn Layout.width(self) -> Int { 2 * @landing + 20 * @step_width }

pub fn Layout.left(self, step: Step) -> Int { @landing + step * @step_width }

pub fn Layout.middle(self, step: Step) -> Int { @left(step) + @step_width / 2 }

pub fn tread(scale: Scale, step: Step) -> Int {
  ground - semitone_height * (scale.pitch(step) - scale.pitch(0))
}

test "a half step rises half as far as a whole one" {
  expect tread(:major, 3) - tread(:major, 4) == 10
  expect tread(:major, 5) - tread(:major, 6) == 5
  expect tread(:minor, 4) - tread(:minor, 5) == 5
}
