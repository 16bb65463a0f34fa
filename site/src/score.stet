// The song so far, drawn as a piano roll. A note that's carried from one chord into the next is one
// unbroken bar.
import ./block { WindowId, window_count }
import ./concert
import ./game { Voicing }
import ./notes { full_name, name_of }
import ./play

const width = 340.0
const row_height = 9.5
const top = 22.0
const bottom = top + row_height * F64(window_count)

// A window that stayed lit for `length` chords, starting with the one at `from`.
data Held { window: WindowId, from: Int, length: Int }

fn held_notes(reached: [Voicing]) -> List<Held> {
  var all = List<Held>()
  for window in 0..window_count {
    for i, voicing in reached {
      if not voicing.lights.has(window) or (i > 0 and reached[i - 1].lights.has(window)) {
        continue
      }

      length =
        reached[i..].find_where(later => not later.lights.has(window)) else (reached.size - i)
      all.push(Held { window, from: i, length })
    }
  }

  all
}

live column = width / F64(play.game.song.chords.size)

// The chord that's being played back, or else the one that's asked for.
live current = concert.beat?.chord else play.game.reached.size

pub view Score() {
  <section class="panel">
    <svg viewBox="0 0 {width} {bottom + 24.0}" role="img" aria-label="The song so far: {@summary}">
      for i, chord in play.game.song.chords key i {
        <g
          class="bar"
          class.reached={i < play.game.reached.size}
          class.current={i == @current}
          transform="translate({F64(i) * @column} 0)"
        >
          <rect x="1" width={@column - 2.0} height={bottom + 24.0} rx="6"/>
          <text class="symbol" x={@column / 2.0} y={bottom + 17.0}>
            {chord.symbol(play.spelling)}
          </text>
          if play.game.reached.get(i)?.throws == 1 {
            <text class="star" x={@column / 2.0} y="15">
              <title>"Reached in one throw"</title>"★"
            </text>
          }
        </g>
      }
      for held in held_notes(play.game.reached) key (held.window, held.from) {
        <HeldNote held={held}/>
      }
    </svg>
  </section>
}

live summary = play.game.song.chords[..play.game.reached.size]
  .map(chord => chord.title(play.spelling))
  .join(", ")

view HeldNote(held: Held) {
  live note = play.block.notes[held.window]
  live notes_above = play.block.notes.count(other => other > @note)

  <g
    class="note"
    data-note={full_name(@note, play.spelling)}
    transform="translate({F64(held.from) * @column + 4.0} {top + F64(@notes_above) * row_height})"
  >
    <rect width={F64(held.length) * @column - 8.0} height={row_height - 0.5} rx="4.5"/>
    <text x="5" y="7.6">{name_of(@note).label(play.spelling)}</text>
  </g>
}
