// A grand staff, on which every step of the staircase is the same height above the last.
import ../music/beat { Beat }
import ../music/scale { Scale, Step, middle_c }

pub const beat_width = 36
const height = 146
const notehead_x = 20

// The bottom line is G2, and the top one is F5, a step past the end of the stairs.
const line_steps: List<Int> = [0, 2, 4, 6, 8, 12, 14, 16, 18, 20]

fn y_of(step: Int) -> Int { 116 - 5 * step }

pub view Clefs() {
  <svg width="44" height={height} aria-hidden="true">
    <Lines/>
    <path
      class="clef"
      transform="translate(20 {y_of(14)})"
      d="M2 3C-4 1 -3 -8 4 -8C12 -8 13 7 2 8C-9 9 -13 -4 -5 -13C0 -19 7 -23 6 -33C5 -41 -1 -37 -1 -27C0 -12 4 4 5 14C5 21 -3 22 -4 17"
    />
    <g transform="translate(18 {y_of(6)})">
      <path class="clef" d="M-7 0C-8 -11 9 -13 9 0C9 10 1 17 -8 22"/>
      <path class="dots" d="M-6 0h2M14 -5h0M14 5h0"/>
    </g>
  </svg>
}

// Empty staff, which fills whatever width it's given.
pub view BlankStaff() {
  <svg width="100%" height={height} aria-hidden="true"><Lines/></svg>
}

// A thin line and a thick one, at which the staff ends.
pub view DoubleBar() {
  <svg class="double-bar" width="18" height={height} role="img" aria-label="Double bar">
    <Lines/>
    <path class="bar" d="M8 {y_of(20)}h1.5V{y_of(0)}h-1.5zM13 {y_of(20)}h5V{y_of(0)}h-5z"/>
  </svg>
}

// Each voice is joined to its last note by a line, so that the two can be seen to mirror each
// other. `improvised` is a note that the partner would have sung without hindsight.
pub view BeatOnStaff(beat: Beat, improvised: Step?) {
  live turn = beat.turn

  <svg width={beat_width} height={height} class.cornered={beat.is_cornered()} aria-hidden="true">
    <Lines/>
    if improvised is some(step) {
      <g class="improvised"><Notehead scale={@turn.scale} step={step} from={none}/></g>
    }
    <g class="player">
      <Notehead scale={@turn.scale} step={@turn.player} from={@turn.before?.player}/>
    </g>
    <g class="partner">
      <Notehead scale={@turn.scale} step={beat.reply} from={@turn.before?.partner}/>
    </g>
    <text class="figure" x={notehead_x} y={height - 8}>
      "{@turn.harmony(beat.reply).figure()}{if beat.is_cornered() { "!" } else { "" }}"
    </text>
  </svg>
}

view Notehead(scale: Scale, step: Step, from: Step?) {
  live y = y_of(step)

  if from is some(last) {
    <line class="path" x1={notehead_x - beat_width} y1={y_of(last)} x2={notehead_x} y2={@y}/>
  }
  if step == middle_c {
    <path class="ledger" d="M{notehead_x - 10} {y_of(middle_c)}h20"/>
  }
  if scale.is_flat(step) {
    <text class="flat" x={notehead_x - 12} y={@y + 4}>"♭"</text>
  }
  <ellipse cx={notehead_x} cy={@y} rx="6.2" ry="4.5"/>
}

view Lines() {
  for step in line_steps {
    <line class="rule" x2="100%" y1={y_of(step)} y2={y_of(step)}/>
  }
}
