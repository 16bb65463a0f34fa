// Arranges the chords that the player reached as an evening song, in six-eight time.
//
// The first verse is those chords as they were lit, with a chime running up and down each. In the
// second, the chord's other windows take turns to add a tune. At the end they all join in.
import ./block { Block, WindowId }
import ./chords { Chord }
import ./game { Game }
import ./notes { name_of }
import ./window_set { WindowSet }

pub const beat_seconds = 0.32
pub const beats_a_bar = 6

// The chime's path, counted up from the lowest note that's lit.
const ripple = [0, 1, 2, 3, 2, 1]

// The tune's two phrases, counted down from the chord's highest window.
const phrases = [[0, 0, 1, 2, 2, 1], [2, 1, 0, 0, 0, 1]]

// `chord` is a position in the song's chords. Even here, a note only sounds if its window is lit.
pub data Beat { chord: Int, lights: WindowSet, struck: WindowId? }

// One chord, as the player lit it.
data Bar { number: Int, block: Block, chord: Chord, lit: WindowSet }

pub fn arrange(game: Game) -> List<Beat> {
  bars = List.filled_by(game.reached.size, number => Bar {
    number,
    block: game.song.block,
    chord: game.song.chords[number],
    lit: game.reached[number].lights,
  })

  bars.flat_map(bar => bar.rippled())
    + bars.flat_map(bar => bar.with_tune())
    + bars[bars.size - 1].swelled()
}

// A beat on which some guests join the player's windows. Any who'd spoil the chord stay dark.
fn Bar.beat(self, guests: [WindowId], struck: WindowId?) -> Beat {
  claim every window: WindowId {
    if @lit.has(window) { result.lights.has(window) }
  }

  claim if @chord.matches(@lit.notes(@block)) { @chord.matches(result.lights.notes(@block)) }

  lights = WindowSet.matching(window => @lit.has(window) or (guests.has(window) and @fits(window)))
  Beat { chord: @number, lights, struck }
}

fn Bar.fits(self, window: WindowId) -> Bool { @chord.has(name_of(@block.notes[window])) }

fn Bar.from_lowest(self, windows: WindowSet) -> List<WindowId> {
  windows.list().sorted_by(window => @block.notes[window])
}

fn Bar.fitting_windows(self) -> List<WindowId> {
  @from_lowest(WindowSet.matching(window => @fits(window)))
}

fn Bar.rippled(self) -> List<Beat> {
  voices = @from_lowest(@lit)
  ripple.map(place => @beat([], voices[place % voices.size]))
}

// While the tune holds a note, the lowest voice keeps time.
fn Bar.with_tune(self) -> List<Beat> {
  bass = @from_lowest(@lit)[0]
  choices = @fitting_windows().reversed()
  phrase = phrases[@number % phrases.size]
  List.filled_by(beats_a_bar, i => {
    tune = choices[phrase[i]]
    is_held = i > 0 and phrase[i] == phrase[i - 1]
    @beat([tune], if is_held { bass } else { tune })
  })
}

fn Bar.swelled(self) -> List<Beat> {
  everyone = @fitting_windows()
  List.filled_by(
    2 * beats_a_bar,
    i => @beat(everyone[..min(i + 1, everyone.size)], everyone.get(i)),
  )
}
