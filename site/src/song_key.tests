import ./helpers/written_songs { id, written }
import ./songs { Own }

test "only a song's id, its edition and its chords decide its key" {
  song = written("Porch", "C G Am F", 1)
  own = try song.own
  expect key_of(written("Back Step", "C | G | Am | F", 1)) == key_of(song)
  expect key_of(written("Porch", "C G Am F", 2)) != key_of(song)
  expect key_of(written("Porch", "C G Am Em", 1)) != key_of(song)
  expect key_of(Song { ..song, own: Own { ..own, edition: id(9) } }) != key_of(song)
}
