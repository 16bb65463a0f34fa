// One window, with its note and whoever lives there.
import ../block { WindowId, window_center, window_height, window_width }
import ../notes { Note, Spelling, full_name, name_of, octave }

const left = -window_width / 2.0
const top = -window_height / 2.0

// These stand on the sill: a singer, a cat, a potted plant, a couple, a lamp and a bird.
const residents: List<Text> = [
  "M -14 0 q 0 -11 9 -12 a 7 7 0 1 1 10 0 q 9 1 9 12 Z",
  "M -6 0 q -3 -10 3 -14 l -1 -11 l 5 4 h 4 l 5 -4 l -1 11 q 5 5 3 14 Z M -5 0 q -13 0 -11 -13 h 3 q -1 10 8 10 Z",
  "M -5 0 l -2 -9 h 14 l -2 9 Z m 5 -9 q -13 -2 -14 -13 q 10 2 13 9 q -4 -8 1 -14 q 5 6 1 14 q 3 -7 13 -9 q -1 11 -14 13",
  "M -21 0 q 0 -9 8 -10 a 6 6 0 1 1 8 0 q 4 1 6 4 q 1 -2 4 -3 a 5.5 5.5 0 1 1 8 0 q 7 1 7 9 Z",
  "M -6 0 v -2 h 5 v -9 h -10 l 5 -13 h 12 l 5 13 h -10 v 9 h 5 v 2 Z",
  "M -1 0 v -5 h -15 l 9 -5 q 5 -3 7 -8 a 5 5 0 0 1 10 -1 l 5 2 l -5 1 q 0 9 -9 11 v 5 Z",
]

// The gradients that every window shares.
pub view Lamplight() {
  <defs>
    <linearGradient id="lamplight" x1="0" y1="0" x2="0" y2="1">
      <stop offset="0" stop-color="#fff0b8"/>
      <stop offset="1" stop-color="#ffb050"/>
    </linearGradient>
    <radialGradient id="halo">
      <stop offset="0.2" stop-color="#ffb955" stop-opacity="0.6"/>
      <stop offset="0.6" stop-color="#ffa04d" stop-opacity="0.16"/>
      <stop offset="1" stop-color="#ffa04d" stop-opacity="0"/>
    </radialGradient>
  </defs>
}

pub view Apartment(window: WindowId, note: Note, spelling: Spelling, is_lit: Bool) {
  live center = window_center(window)

  <g
    class="window"
    class.lit={is_lit}
    data-note={full_name(note, spelling)}
    transform="translate({@center.x} {@center.y})"
  >
    <circle class="light" r="112" fill="url(#halo)"/>
    <rect
      class="frame"
      x={left - 3.0}
      y={top - 3.0}
      width={window_width + 6.0}
      height={window_height + 6.0}
      rx="4"
    />
    <rect class="pane" x={left} y={top} width={window_width} height={window_height} rx="2"/>
    <rect
      class="light"
      x={left}
      y={top}
      width={window_width}
      height={window_height}
      rx="2"
      fill="url(#lamplight)"
    />
    <path
      class="curtains"
      d="M -29 -33 h 11 q -1 26 -8 40 l 3 26 h -6 Z M 29 -33 h -11 q 1 26 8 40 l -3 26 h 6 Z"
    />
    <path
      class="resident"
      transform="translate(0 {-top})"
      d={residents[(window * 5 + note) % residents.size]}
    />
    <text class="name" y="-2">
      {name_of(note).label(spelling)}<tspan class="octave">{note / octave - 1}</tspan>
    </text>
    if is_lit {
      <text class="hum" x="34" y="-24" style.animation-delay="{F64(window % 5) * 0.5}s">"♪"</text>
    }
  </g>
}

// A ring that spreads from a window as its note is struck.
pub view Chime(window: WindowId) {
  <circle class="chime" cx={window_center(window).x} cy={window_center(window).y} r="84"/>
}
