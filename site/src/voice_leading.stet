// The smoothest change from the lit windows to a chord, whether or not a throw could make it.
import ./block { Block, WindowId }
import ./chords { Chord, is_heard }
import ./notes { Note, NoteName, name_of }
import ./window_set { WindowSet }

// The windows that sing this chord when it's heard after these lights.
pub fn lead_to(chord: Chord, lights: WindowSet, block: Block) -> WindowSet {
  // The player is never played a wrong chord, if the block can make the right one at all.
  claim if any voicing: WindowSet { chord.matches(voicing.notes(block)) } {
    chord.matches(result.notes(block))
  }

  // The lit windows that belong to the chord stay, and the extra ones drop out.
  claim every window: WindowId {
    if lights.has(window) {
      result.has(window) == chord.has(name_of(block.notes[window]))
    }
  }

  // A window is only added for a missing name, and is the nearest and only one for that name.
  claim every added: WindowId {
    if result.has(added) and not lights.has(added) {
      every other: WindowId {
        if other != added and name_of(block.notes[other]) == name_of(block.notes[added]) {
          not lights.has(other)
            and not result.has(other)
            and is_preferred(block.notes[added], block.notes[other], lights.notes(block))
        }
      }
    }
  }

  humming = lights.notes(block)
  led = WindowSet.matching(window => {
    name = name_of(block.notes[window])
    chord.has(name)
      and if is_heard(name, humming) {
        lights.has(window)
      } else {
        nearest(name, humming, block) == window
      }
  })

  // Each of the chord's names that the block has is either humming already, or added.
  prove every window: WindowId {
    name = name_of(block.notes[window])
    if chord.has(name) and is_heard(name, humming) { is_heard(name, led.notes(block)) }
  }

  prove every window: WindowId {
    name = name_of(block.notes[window])
    if chord.has(name) and not is_heard(name, humming) {
      nearest(name, humming, block) is some(added)
        and led.has(added)
        and is_heard(name, led.notes(block))
    }
  }

  led
}

spec fn is_preferred(note: Note, other: Note, humming: [Note]) -> Bool {
  if humming.is_empty() { return note <= other }
  any near in humming {
    every rival in humming {
      (note - near).abs() < (other - rival).abs()
        or ((note - near).abs() == (other - rival).abs() and note <= other)
    }
  }
}

// The window with this name that's nearest in pitch to a humming note. A tie goes to the lower.
fn nearest(name: NoteName, humming: [Note], block: Block) -> WindowId? {
  claim if result is some(found) { name_of(block.notes[found]) == name }
  claim every other: WindowId {
    if name_of(block.notes[other]) == name {
      result is some(found) and is_preferred(block.notes[found], block.notes[other], humming)
    }
  }

  WindowSet
    .matching(window => name_of(block.notes[window]) == name)
    .list()
    .min_by(window => (distance(block.notes[window], humming), block.notes[window]))
}

// Every note is as near as any other to silence.
fn distance(note: Note, humming: [Note]) -> Int {
  claim every other in humming { result <= (note - other).abs() }
  claim if humming.is_empty() {
    result == 0
  } else {
    any other in humming { result == (note - other).abs() }
  }

  humming.map(other => (note - other).abs()).min() else 0
}
