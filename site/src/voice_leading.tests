import ./five
import ./helpers/written_songs { written }
import ./notes { full_name, usual }

// What's heard of a chord in one of the five songs, after these notes.
fn heard(song: Int, chord: Int, humming: Str) -> Text {
  block = five.all[song].block
  lights = WindowSet.matching(window => humming.contains(full_name(block.notes[window], usual)))
  lead_to(five.all[song].chords[chord], lights, block)
    .notes(block)
    .sorted()
    .map(note => full_name(note, usual))
    .join(" ")
}

test "a missing name takes the note that's nearest to a humming one, even an extra one" {
  expect heard(0, 1, "G3 E4 C5") == "A3 E4 C5"
  expect heard(0, 1, "E4 G4 C5") == "E4 A4 C5"
  expect heard(2, 1, "E3 A4 C5") == "E3 G4 C5"
  expect heard(3, 1, "F3 A3 C4") == "G3 A3 C4 E4"
}

test "a tie goes to the lower note, and doubled notes all stay" {
  expect heard(0, 1, "G3 C4 E4 G4 C5") == "A3 C4 E4 C5"
}

test "a name that's humming adds nothing" { expect heard(0, 1, "G3 E4 A4 C5") == "E4 A4 C5" }

test "out of silence, each name takes its lowest note" { expect heard(2, 1, "") == "E3 C4 G4" }

// README.md's rule for "Hear it", worked out apart from lead_to: a search that spreads out from the
// humming notes a semitone at a time.
fn plain_lead(chord: Chord, humming: [Note], block: Block) -> List<Note> {
  var notes = humming.filter(note => chord.has(name_of(note)))
  for name in chord.difference(humming).missing {
    namesakes = block.notes.filter(note => name_of(note) == name).sorted()
    var near = if humming.is_empty() { copy namesakes } else { [] }, reach = 0
    while near.is_empty() {
      reach += 1
      near = namesakes.filter(note => humming.any(it => it == note - reach or it == note + reach))
    }

    notes.push(near[0])
  }

  notes.sorted()
}

test "whatever is lit, each chord of each song is heard whole, as the plain search has it" {
  set_time_limit(120s)
  song = each(five.all + [written("Tritone", "Cmaj7 F#maj7", 1)])
  for lights in WindowSet.matching(_ => true).subsets() {
    for chord in song.chords[1..] {
      notes = lead_to(chord, lights, song.block).notes(song.block)
      expect chord.matches(notes)
      expect notes.sorted() == plain_lead(chord, lights.notes(song.block), song.block)
    }
  }
}
