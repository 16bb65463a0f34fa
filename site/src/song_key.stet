// What a song's place, best score and evening song are kept under in the browser.
import ./five
import ./notes { usual }
import ./songs { Song }

// A player's song has the chords themselves in its key, so that not even a change to them by hand
// inherits a score.
pub fn key_of(song: Song) -> Text {
  own = song.own else return song.title
  "{own.id}/{own.edition}/{song.chords.map(chord => chord.symbol(usual)).join(" ")}"
}

// This song as it is among these, which is none if it's been removed or its chords have been
// changed.
pub fn same_edition_in(songs: [Song], song: Song) -> Song? {
  now = try song.latest_in(songs)
  if key_of(now) == key_of(song) { now } else { none }
}

// The five are kept by title, so two with one title would share all that the browser keeps.
expect Set.of(five.all.map(song => song.title)).size == five.all.size

pub proof fn different_songs_have_different_keys(song: Song, other: Song) {
  claim if song.own is some(own) and other.own is some(others) and key_of(song) == key_of(other) {
    own.id == others.id and own.edition == others.edition
  }

  // The five are kept under their titles, which are too short to be any other song's key.
  claim if song.own is none { key_of(song) == song.title } else { key_of(song).size > 72 }
}

expect every song in five.all { song.own is none and song.title.size < 36 }
