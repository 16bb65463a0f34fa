// The song so far, drawn as a piano roll. A note that's carried from one chord into the next is one
// unbroken bar.
import ./block { WindowId, window_count }
import ./concert
import ./game { Voicing }
import ./notes { full_name, name_of }
import ./play

const width = 340.0
const row_height = 15.0

// The chords' names and stars go above the notes, since a laptop's screen may end before those do.
const top = 40.0
const line_height = top + row_height * F64(window_count) + 6.0
const line_gap = 6.0

// A window that stayed lit for `length` chords, starting with the one at `from`.
data Held { window: WindowId, from: Int, length: Int }

fn held_notes(reached: [Voicing]) -> List<Held> {
  var all = List<Held>()
  for window in 0..window_count {
    for i, voicing in reached {
      if not voicing.lights.has(window) or (i > 0 and reached[i - 1].lights.has(window)) {
        continue
      }

      length =
        reached[i..].find_where(later => not later.lights.has(window)) else (reached.size - i)
      all.push(Held { window, from: i, length })
    }
  }

  all
}

live symbols = play.song.chords.map(chord => chord.symbol(play.spelling))

// A song that's too long for its symbols to fit across is shared evenly between several lines.
live most_to_a_line = if @symbols.any(symbol => symbol.char_count() > 5) { 5 } else { 7 }
live line_count = @symbols.size.ceil_div(@most_to_a_line)
live chords_a_line = @symbols.size.ceil_div(@line_count)
live column = width / F64(@chords_a_line)

// The chord that's being played back, or else the one that's asked for.
live current = concert.beat?.chord else play.game.reached.size

pub view Score() {
  <section class="panel">
    <svg
      viewBox="0 0 {width} {line_top(@line_count) - line_gap}"
      role="img"
      aria-label="The song so far: {@summary}"
    >
      for line in 0..@line_count {
        from = line * @chords_a_line
        <g transform="translate(0 {line_top(line)})">
          <Line from={from} to={min(from + @chords_a_line, @symbols.size)}/>
        </g>
      }
    </svg>
  </section>
}

fn line_top(line: Int) -> F64 { F64(line) * (line_height + line_gap) }

view Line(from: Int, to: Int) {
  live count = play.game.reached.size
  live reached: List<Voicing> = play.game.reached[min(from, @count)..min(to, @count)]

  for i in from..to {
    <g
      class="bar"
      class.reached={i < @count}
      class.current={i == @current}
      transform="translate({F64(i - from) * @column} 0)"
    >
      <rect x="1" width={@column - 2.0} height={line_height} rx="6"/>
      <text class="symbol" x={@column / 2.0} y="16">{@symbols[i]}</text>
      if play.game.reached.get(i)?.throws == 1 {
        <text class="star" x={@column / 2.0} y="33">
          <title>"Reached in one throw"</title>"★"
        </text>
      }
    </g>
  }
  for held in held_notes(@reached) key (held.window, held.from) {
    <HeldNote held={held}/>
  }
}

live summary =
  play.song.chords[..play.game.reached.size].map(chord => chord.title(play.spelling)).join(", ")

view HeldNote(held: Held) {
  live note = play.block.notes[held.window]
  live notes_above = play.block.notes.count(other => other > @note)

  <g
    class="note"
    data-note={full_name(@note, play.spelling)}
    transform="translate({F64(held.from) * @column + 4.0} {top + F64(@notes_above) * row_height})"
  >
    <rect width={F64(held.length) * @column - 8.0} height={row_height - 1.0} rx="7"/>
    <text x="6" y="11.3">{name_of(@note).label(play.spelling)}</text>
  </g>
}
