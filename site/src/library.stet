// All the songs that can be played: the five, and then the player's own.
import ./manuscript { age, all_songs }
import ./shelf
import ./songs { Song, songs }

const folder = "own/"

live texts = shelf.all_in(folder)
pub live all = all_songs(@texts)

// This song as it is now, which is none if it's been removed.
pub fn latest(song: Song) -> Song? {
  id = song.id()
  @all.first_where(other => other.id() == id)
}

// The same, but it's none if its chords have been changed too.
pub fn same_edition(song: Song) -> Song? {
  now = try latest(song)
  if now.key() == song.key() { now } else { none }
}

// The song that follows this one, even if this one has been removed.
pub fn after(song: Song) -> Song? {
  if songs.find(song) is some(number) { return @all.get(number + 1) }
  @all.first_where(other => age(other) > age(song))
}
