// Arranges the chords that the player reached as an evening song, in six-eight time.
//
// The first verse is those chords as they were lit, with a chime running up and down each. In the
// second, the chord's other windows take turns to add a tune. At the end they all join in.
import ./block { Block, WindowId }
import ./chords { Chord, has_three_names }
import ./game { Game }
import ./notes { name_of }
import ./window_set { WindowSet, judged_by_windows }

pub const beat_seconds = 0.32
pub const beats_a_bar = 6

// The chime's path, counted up from the lowest note that's lit.
const ripple = [0, 1, 2, 3, 2, 1]

// The tune's two phrases, counted down from the chord's highest window.
const phrases = [[0, 0, 1, 2, 2, 1], [2, 1, 0, 0, 0, 1]]

// `chord` is a position in the song's chords. Even here, a note only sounds if its window is lit.
pub data Beat { chord: Int, lights: WindowSet, struck: WindowId? }

// One chord, as the player lit it.
type Bar { number: Size, block: Block, chord: Chord, lit: WindowSet }
  claim @chord.matches(@lit.notes(@block))

pub fn arrange(game: Game) -> List<Beat> {
  claim never panics

  spec count = game.reached.size
  spec verse = count * 6
  claim result.size == 2 * verse + 12

  // Each verse has a bar for every chord that was reached, in order, and the last is then held.
  claim every i in 0..verse {
    result[i].chord == i / 6 and result[verse + i].chord == i / 6
  }

  claim every i in 2 * verse..result.size { result[i].chord == count - 1 }

  // The first verse lights just the windows that the player did.
  claim every i in 0..verse { result[i].lights == game.reached[i / 6].lights }

  // No beat drops one of the player's windows, spoils its chord or chimes in the dark.
  claim every beat in result {
    0 <= beat.chord < count
      and beat.plays(game.song.chords[beat.chord], game.reached[beat.chord].lights, game.song.block)
  }

  bars = List.filled_by(game.reached.size, number => Bar {
    number,
    block: game.song.block,
    chord: game.song.chords[number],
    lit: game.reached[number].lights,
  })

  first_verse = bars.flat_map(bar => bar.rippled())
  second_verse = bars.flat_map(bar => bar.with_tune())

  // Each verse is in order by itself, before they're joined.
  proof six_beats_each(bars, bar => bar.rippled())
  proof six_beats_each(bars, bar => bar.with_tune())
  prove every i in 0..verse { first_verse[i].chord == i / 6 }
  prove every i in 0..verse { second_verse[i].chord == i / 6 }
  first_verse + second_verse + bars[bars.size - 1].swelled()
}

spec fn Beat.plays(self, chord: Chord, lit: WindowSet, block: Block) -> Bool {
  keeps_lit = every window: WindowId { not lit.has(window) or @lights.has(window) }
  chimes_lit = if @struck is some(window) { @lights.has(window) } else { true }
  keeps_lit and chimes_lit and chord.matches(@lights.notes(block))
}

spec fn Bar.could_play(self, beat: Beat) -> Bool {
  beat.chord == @number and beat.plays(@chord, @lit, @block)
}

// A beat on which some guests join the player's windows. Any who'd spoil the chord stay dark.
fn Bar.beat(self, guests: [WindowId], struck: WindowId?) -> Beat {
  claim result.chord == @number and result.struck == struck
  claim every window: WindowId {
    result.lights.has(window) == (@lit.has(window) or (guests.has(window) and @fits(window)))
  }

  claim @chord.matches(result.lights.notes(@block))

  lights = WindowSet.matching(window => @lit.has(window) or (guests.has(window) and @fits(window)))
  proof judged_by_windows(@chord, @lit, @block)
  proof judged_by_windows(@chord, lights, @block)
  Beat { chord: @number, lights, struck }
}

fn Bar.fits(self, window: WindowId) -> Bool { @chord.has(name_of(@block.notes[window])) }

fn Bar.from_lowest(self, windows: WindowSet) -> List<WindowId> {
  claim every window: WindowId { result.has(window) == windows.has(window) }

  windows.list().sorted_by(window => @block.notes[window])
}

fn Bar.fitting_windows(self) -> List<WindowId> {
  claim every window: WindowId { result.has(window) == @fits(window) }
  claim result.size >= 3

  proof three_windows_fit(self)
  @from_lowest(WindowSet.matching(window => @fits(window)))
}

fn Bar.rippled(self) -> List<Beat> {
  claim never panics
  claim result.size == 6 and every beat in result { @could_play(beat) and beat.lights == @lit }

  voices = @from_lowest(@lit)
  ripple.map(place => @beat([], voices[place % voices.size]))
}

// While the tune holds a note, the lowest voice keeps time.
fn Bar.with_tune(self) -> List<Beat> {
  claim never panics
  claim result.size == 6 and every beat in result { @could_play(beat) }

  bass = @from_lowest(@lit)[0]
  choices = @fitting_windows().reversed()
  phrase = phrases[@number % phrases.size]
  List.filled_by(beats_a_bar, i => {
    tune = choices[phrase[i]]
    is_held = i > 0 and phrase[i] == phrase[i - 1]
    @beat([tune], if is_held { bass } else { tune })
  })
}

fn Bar.swelled(self) -> List<Beat> {
  claim result.size == 12 and every beat in result { @could_play(beat) }

  everyone = @fitting_windows()
  List.filled_by(
    2 * beats_a_bar,
    i => @beat(everyone[..min(i + 1, everyone.size)], everyone.get(i)),
  )
}

// Where each beat ends up, when bars of six are joined into a verse.
proof fn six_beats_each(bars: [Bar], beats_of: fn(Bar) -> List<Beat>) {
  require every bar in bars { beats_of(bar).size == 6 }
  claim bars.flat_map(beats_of).size == 6 * bars.size
  claim every i in 0..6 * bars.size {
    identical(bars.flat_map(beats_of)[i], beats_of(bars[i / 6])[i % 6])
  }

  if bars.size > 0 { six_beats_each(bars[..bars.size - 1], beats_of) }
}

// The tune needs three windows to choose from.
proof fn three_windows_fit(bar: Bar) {
  claim any a: WindowId {
    any b: WindowId {
      any c: WindowId {
        a != b and b != c and a != c and bar.fits(a) and bar.fits(b) and bar.fits(c)
      }
    }
  }

  has_three_names(bar.chord)
  judged_by_windows(bar.chord, bar.lit, bar.block)
}
