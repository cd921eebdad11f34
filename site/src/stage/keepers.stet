// The two doorkeepers. Each is drawn facing right, with its feet at the origin.

// `cue` changes at every note, which starts the hop and the song over. It's 0 before the first.
pub view Keeper(x: Int, y: Int, faces_left: Bool, cue: Int, children: view(), ...g) {
  <g class="keeper" style.transform="translate({x}px, {y}px)" ...>
    <g class="facing" class.left={faces_left}>
      <g key={cue} class.singing={cue > 0}>
        children()
        <text class="song" x="12" y="-58">"♪"</text>
      </g>
    </g>
  </g>
}

// The player's doorkeeper is round and willing, and carries a lantern.
pub view Cantus() {
  <g class="cantus">
    <circle class="glow" cx="21" cy="-19" r="22"/>
    <circle class="glow" cx="21" cy="-19" r="13"/>
    <Feet/>
    <path class="coat" d="M-15 -4Q-16 -30 -7 -36H7Q16 -30 15 -4Z"/>
    <path class="trim" d="M-14 -15H14M3 -34V-15"/>
    <path class="sleeve" d="M0 -30Q10 -25 20 -31"/>
    <path class="iron" d="M21 -32V-26M16 -26H26M17 -12H25"/>
    <rect class="flame" x="17" y="-25" width="8" height="12" rx="2"/>
    <circle class="face" cy="-45" r="12"/>
    <circle class="cheek" cx="-3" cy="-41" r="2.6"/>
    <path class="coat" d="M-13 -50Q-14 -63 0 -63Q13 -63 13 -52L19 -50Z"/>
    <path class="trim" d="M-12 -51H13"/>
    <circle class="ink" cx="1" cy="-45" r="1.5"/>
    <circle class="ink" cx="8" cy="-45" r="1.5"/>
    <ellipse class="ink mouth" cx="5" cy="-38.5" rx="2.4" ry="3"/>
  </g>
}

// The partner keeps its arms folded, and its key on its belt.
pub view Contra(is_cornered: Bool) {
  <g class="contra" class.cornered={is_cornered}>
    <Feet/>
    <path class="coat" d="M-14 -4L-9 -37H9L14 -4Z"/>
    <path class="trim" d="M-12 -17H12"/>
    <path class="key" d="M-5 -16a3 3 0 1 0 0.1 0M-5 -10V-3H-2M-5 -6H-2"/>
    <path class="sleeve" d="M-9 -32Q-12 -22 10 -27M9 -32Q14 -22 -5 -24"/>
    <circle class="face" cy="-46" r="11"/>
    <g class="hat">
      <path class="coat" d="M-9 -54L-11 -74H11L9 -54Z"/>
      <path class="sleeve" d="M-14 -54H14"/>
    </g>
    <circle class="ink" cx="0" cy="-46" r="1.5"/>
    <circle class="ink" cx="7" cy="-46" r="1.5"/>
    <ellipse class="ink mouth" cx="4" cy="-38" rx="2.2" ry="2.8"/>
    <path class="whiskers" d="M4 -42Q-2 -38 -6 -42M4 -42Q10 -38 14 -42"/>
    if is_cornered {
      <path class="whiskers" d="M-3 -49L1 -51M10 -49L6 -51"/>
      <path class="sweat" d="M-16 -52Q-21 -44 -16 -43Q-11 -44 -16 -52"/>
    } else {
      <path class="whiskers" d="M-3 -50L2 -48.5M10 -50L5 -48.5"/>
    }
  </g>
}

view Feet() {
  <path class="feet" d="M-8 -2H-3M4 -2H10"/>
}
