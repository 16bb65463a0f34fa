// Builds a block for a player's chords, by drawing blocks at random until some are fit to play.
import random { Rng }
import ./block { Block, WindowId, column_count, floor_count, window_count }
import ./chart { Chart }
import ./chords { Chord, is_heard }
import ./layouts { easy_passes, layouts }
import ./notes { Note, NoteName, name_of }
import ./par { fewest_throws }
import ./reach { has_two_throws_from_any_voicing, is_always_in_reach }
import ./songs { Song }
import ./window_set { WindowSet }

// These are C3 and E5.
const lowest_note = 48
const highest_note = 76

const compass: List<Note> = List.filled_by(highest_note - lowest_note + 1, i => lowest_note + i)

// A count and not a time, so that a slow device finds the same block as a fast one.
const most_draws = 2000

// Of this many blocks that are fit, the one with the most stars to be had is chosen.
const shortlist = 12

pub spec fn is_fit(song: Song) -> Bool {
  has_twelve_notes = every window: WindowId {
    48 <= song.block.notes[window] <= 76
      and every other in 0..window { song.block.notes[other] != song.block.notes[window] }
  }

  has_twelve_notes
    and 2 <= song.chords.size <= 12
    and easy_passes(song.block.balconies) is some(passes)
    and every i in 1..song.chords.size {
      has_two_throws_from_any_voicing(song.block, song.chords[i - 1], song.chords[i], passes)
    }
}

// The song with this block, if the block keeps the rules for a player's song.
pub fn checked_song(title: Str, chart: Chart, block: Block) -> Song? {
  claim if result is some(song) { is_fit(song) and song.chords == chart.chords }

  if not has_different_notes_in_compass(block) { return none }
  if not is_always_in_reach(block, chart.chords, try easy_passes(block.balconies)) { return none }
  opening = opening_for(block, chart.chords[0])
  if not chart.chords[0].matches(opening.notes(block)) { return none }
  Song { title, block, opening, chords: chart.chords, spelling: chart.spelling }
}

fn has_different_notes_in_compass(block: Block) -> Bool {
  every window in 0..window_count {
    lowest_note <= block.notes[window] <= highest_note
      and every other in 0..window { block.notes[other] != block.notes[window] }
  }
}

// One window for each of the chord's notes, with the root low and the rest high above it.
fn opening_for(block: Block, chord: Chord) -> WindowSet {
  WindowSet.matching(window => {
    note = block.notes[window]
    namesakes = block.notes.filter(other => name_of(other) == name_of(note))
    chosen = if name_of(note) == chord.root { namesakes.min() } else { namesakes.max() }
    chord.has(name_of(note)) and chosen == note
  })
}

// The block depends on the chords alone, and not on the title or the spelling.
pub fn build(title: Str, chart: Chart, draws: Int = most_draws) -> Song? {
  claim if result is some(built) { is_fit(built) and built.chords == chart.chords }

  var rng = random.new(seed(chart.chords)), fit = List<Song>()
  for _ in 0..draws {
    invariant every found in fit { is_fit(found) and found.chords == chart.chords }

    fit.push(checked_song(title, chart, draw_block(chart.chords, edit rng)) else continue)
    if fit.size == shortlist { break }
  }

  fit.min_by(song => fewest_throws(song) else panic("a song that's in reach can be finished"))
}

fn seed(chords: [Chord]) -> Int {
  chords.sum(chord => Int(chord.root) * 10 + Int(chord.quality))
}

fn draw_block(chords: [Chord], edit rng: Rng) -> Block {
  var drawn = draw_notes(chords, edit rng).sorted()
  for floor in 0..floor_count {
    rng.shuffle(edit drawn[floor * column_count..(floor + 1) * column_count])
  }

  layout = layouts[rng.below(layouts.size)]
  Block.checked(drawn, layout.balconies) else panic("different notes were sorted into floors")
}

// Every name in the chords gets a window. Most of the rest double those names, for a choice of
// voicings, but not always, since each doubled note may be one more window to put out.
fn draw_notes(chords: [Chord], edit rng: Rng) -> List<Note> {
  var shuffled = copy compass
  rng.shuffle(edit shuffled)
  var needed = List<Note>(), doubled = List<Note>(), spare = List<Note>()
  for note in shuffled {
    name = name_of(note)
    if not chords.any(chord => chord.has(name)) {
      spare.push(note)
    } else if not is_heard(name, needed) {
      needed.push(note)
    } else if not is_heard(name, doubled) and rng.chance(0.7) {
      doubled.push(note)
    }
  }

  // Each name that isn't needed has two spare notes or more, so there are always enough.
  (needed + doubled + spare)[..window_count]
}
