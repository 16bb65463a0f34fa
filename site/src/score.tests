import test_tabs { BrowserTab, css, wait }
import ./helpers/known_throws { finish_by_easiest_routes }
import ./helpers/written_songs { open_with, written }
import ./helpers/player { ask_for_a_hint, begin, finish_in_five_throws, follow_hints }
import ./helpers/songs_dialog { choose }
import ./keepsake
import ./song_key { key_of }

with test_tabs

// Where a note's bar starts, and how long it is. Each of the five chords is 68 wide.
fn is_drawn(tab: BrowserTab, note: Str, x: Int, y: F64, width: Int) -> Bool {
  tab.count(css(".note[data-note={note}][transform='translate({x} {y})'] rect[width='{width}']"))
    == 1
}

test "the score starts with the opening chord, and names those to come" {
  tab = begin()
  expect tab.texts(css(".symbol")) == ["C", "Am", "F", "Csus4", "C"]
  expect tab.texts(css(".reached .symbol")) == ["C"]
    and tab.texts(css(".current .symbol")) == ["Am"]
  expect tab.texts(css(".note text")) == ["G", "E", "C"]
}

test "the score joins up held notes, stars single throws, and follows the song" {
  set_time_limit(120s)
  tab = begin()
  finish_in_five_throws(tab)
  expect tab.count(css(".note")) == 7
  expect is_drawn(tab, "G3", 4, 190.0, 60) and is_drawn(tab, "G3", 208, 190.0, 128)
  expect is_drawn(tab, "A3", 72, 175.0, 128) and is_drawn(tab, "F4", 140, 100.0, 128)
  expect is_drawn(tab, "E4", 4, 115.0, 128) and is_drawn(tab, "E4", 276, 115.0, 60)
  expect is_drawn(tab, "C5", 4, 40.0, 332)
  expect tab.texts(css(".bar:has(.star) .symbol")) == ["F", "Csus4", "C"]

  tab.click("Listen")
  wait(4500ms)
  expect tab.texts(css(".current .symbol")) == ["F"]
}

// The names were 15 pixels high when they were below the notes.
fn names_in_view(tab: BrowserTab, height: Int) -> List<Text> {
  tab.resize(1366, height)
  expect tab.bounding_box(css("h1")).y >= 0.0
  var names = List<Text>()
  for i, box in tab.bounding_boxes(css(".symbol")) {
    expect box.height >= 15.0
    if box.y + box.height <= F64(height) { names.push(tab.texts(css(".symbol"))[i]) }
  }

  names
}

test "on a laptop, the first line's names are in view, even under the browser's own bars" {
  set_time_limit(120s)
  tab = begin()
  choose(tab, "Last One Up")
  for height in [768, 640] {
    expect names_in_view(tab, height) == ["D", "F♯m", "Bm", "G", "Gm"]
  }

  // A long name and a hint make the panels above the roll taller.
  choose(tab, "Night Bus")
  follow_hints(tab, 2)
  ask_for_a_hint(tab)
  for height in [768, 640] {
    expect names_in_view(tab, height) == ["F", "Am7", "Dm7", "B♭maj7"]
  }
}

test "on a phone, every label of a long song can be read, and none is over another" {
  set_time_limit(240s)
  chords = each(
    "Bmaj7 D7 Gmaj7 Bb7 Ebmaj7 Am7 D7 Gmaj7 Bb7 Ebmaj7 F#7 Bmaj7",
    "G#maj7 D#maj7 G#sus4 D#sus4 G#maj7 D#maj7 G#sus4 D#sus4 G#maj7 D#maj7",
    "Gmaj7 Dmaj7 Gsus4 Dsus4 Gmaj7 Dmaj7 Gmaj7",
  )
  game = finish_by_easiest_routes(written("Steps", chords, 1))
  tab = open_with([("Steps", chords)])
  tab.store(:local, "songs/evening/{key_of(game.song)}", keepsake.write(game))
  tab.resize(390, 844)
  tab.click("Songs")
  tab.click("Listen to Steps")
  expect tab.texts(css(".symbol"))
    == game.song.chords.map(chord => chord.symbol(game.song.spelling))
  expect not tab.overflows_horizontally(css("html"))
  labels = tab.bounding_boxes(css(".score text"))
  expect labels.all(box => box.height >= 13.0 and labels.count(other => box.overlaps(other)) == 1)

  // On whichever line it is, each chord's column has a bar for each window that was lit.
  notes = tab.bounding_boxes(css(".score .note rect"))
  expect tab.bounding_boxes(css(".score .bar rect"))
      .map(bar => notes.count(note => note.overlaps(bar)))
    == game.reached.map(voicing => voicing.lights.list().size)
}
