// Marks the windows that have an extra note, and those that could supply a missing one.
import ../block { Block, window_center, window_count, window_height, window_width }
import ../chords { Chord }
import ../geometry { Point }
import ../notes { Spelling, full_name, name_of }
import ../window_set { WindowSet }

const to_corner = Point { x: -window_width / 2.0 - 2.0, y: -window_height / 2.0 - 2.0 }

pub view Badges(block: Block, lights: WindowSet, chord: Chord, spelling: Spelling) {
  live difference = chord.difference(lights.notes(block))

  for window in 0..window_count {
    note = block.notes[window]
    is_extra = lights.has(window) and @difference.extra.has(name_of(note))
    if is_extra or @difference.missing.has(name_of(note)) {
      corner = window_center(window) + to_corner
      <g
        class={if is_extra { "mark extra" } else { "mark missing" }}
        data-note={full_name(note, spelling)}
        transform="translate({corner.x} {corner.y})"
      >
        <circle r="14"/>
        <path d={if is_extra { "M -7 0 h 14" } else { "M -7 0 h 14 M 0 -7 v 14" }}/>
      </g>
    }
  }
}
