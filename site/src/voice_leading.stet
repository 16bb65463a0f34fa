// The smoothest change from the lit windows to a chord, whether or not a throw could make it.
import ./block { Block, WindowId, window_count }
import ./chords { Chord, is_heard }
import ./notes { Note, NoteName, name_of }
import ./window_set { WindowSet }

// The windows that sing this chord when it's heard after these lights.
pub fn lead_to(chord: Chord, lights: WindowSet, block: Block) -> WindowSet {
  humming = lights.notes(block)
  WindowSet.matching(window => {
    name = name_of(block.notes[window])
    chord.has(name)
      and if is_heard(name, humming) {
        lights.has(window)
      } else {
        nearest(name, humming, block) == window
      }
  })
}

// The window with this name that's nearest in pitch to a humming note. A tie goes to the lower.
fn nearest(name: NoteName, humming: [Note], block: Block) -> WindowId? {
  WindowSet
    .matching(window => name_of(block.notes[window]) == name)
    .list()
    .min_by(window => (distance(block.notes[window], humming), block.notes[window]))
}

// Every note is as near as any other to silence.
fn distance(note: Note, humming: [Note]) -> Int {
  humming.map(other => (note - other).abs()).min() else 0
}
