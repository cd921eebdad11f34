// The night sky, and the doors at the two ends of the stairs.
import random

data Star { across: F64, y: F64, radius: F64 }

const stars: List<Star> = scatter_stars(46)

fn scatter_stars(count: Size) -> List<Star> {
  var chance = random.new(7)
  List.filled_by(count, _ => Star {
    across: chance.float(),
    y: 230.0 * chance.float(),
    radius: 0.5 + chance.float(),
  })
}

pub view Sky(width: Int) {
  <g aria-hidden="true">
    for index, star in stars key index {
      <circle class="star" cx={star.across * F64(width)} cy={star.y} r={star.radius}/>
    }
    <path
      class="moon"
      transform="translate({width * 63 / 100} 60)"
      d="M0 0A20 20 0 1 0 22 29A18 18 0 0 1 0 0Z"
    />
  </g>
}

// `x` and `y` are the middle of its threshold.
pub view Door(x: Int, y: Int, is_open: Bool = false, ...g) {
  <g style.transform="translate({x}px, {y}px)" ...>
    <g class="door" class.open={is_open}>
      <path class="arch" d="M-31 0V-62A31 31 0 0 1 31 -62V0Z"/>
      <path class="light" d="M-23 0V-61A23 23 0 0 1 23 -61V0Z"/>
      <g class="leaf">
        <path class="wood" d="M-23 0V-61A23 23 0 0 1 23 -61V0Z"/>
        <path class="planks" d="M-8 -82V0M8 -82V0M-23 -18H23M-23 -56H23"/>
        <circle class="knob" cx="15" cy="-36" r="3"/>
      </g>
    </g>
  </g>
}
