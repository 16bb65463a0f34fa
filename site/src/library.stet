// All the songs that can be played: the five, and then the player's own.
import page
import ./five
import ./game { Game }
import ./kept
import ./manuscript { age, all_songs }
import ./recent
import ./records
import ./shelf
import ./song_key { key_of, same_edition_in }
import ./songs { Own, Song, Uuid }

const folder = "own/"

live texts = shelf.all_in(folder)

// The songs as this tab last heard of them, which is what's drawn.
pub live all = all_songs(@texts)

// The songs without waiting to hear of another tab's change, which is what a save goes by.
pub fn newest() -> List<Song> {
  shelf.read_again()
  @all
}

// The song that follows this one, even if this one has been removed.
pub fn after(song: Song) -> Song? {
  if five.number_of(song) is some(number) { return @all.get(number + 1) }
  @all.first_where(other => age(other) > age(song))
}

// Someone who comes back finds the song that they left, or else the first that they haven't
// finished.
pub fn song_to_come_back_to() -> Song {
  recent.latest_of(@all.filter(song => kept.place(song) is not none))
    else @all.first_where(song => records.best(song) is none)
    else five.all[0]
}

// Keeps a game in which a chord has just counted, unless another tab has removed its song or
// changed its chords.
pub fn keep(game: Game) {
  if same_edition_in(newest(), game.song) is not none { kept.add(game) }
}

// Keeps a song that a player has written or edited, and returns it as it's kept.
pub fn save(song: Song, typed: Str, replaces: Song?) -> Song {
  if replaces is some(earlier) { revise(earlier, song, typed) } else { add(song, typed) }
}

// Keeps a new song, after all the others.
fn add(song: Song, typed: Str) -> Song {
  last: u32 = newest().last()?.own?.position else 0

  // Only a position that was written by hand could have none after it, and songs can share one.
  position = last.checked_add(1) else last
  own = Own { id: new_uuid(), position, edition: new_uuid(), typed }
  _ = store(song, own)
  Song { ..song, own }
}

// Puts an edited song in the place of the one that it was. Only the same chords inherit what was
// kept.
fn revise(earlier: Song, edited: Song, typed: Str) -> Song {
  claim result.id() == earlier.id() and result.own?.position == earlier.own?.position
  claim if edited.chords == earlier.chords { key_of(result) == key_of(earlier) }

  var own = earlier.own else panic("the five can't be edited")
  own.typed = typed
  is_new_edition = edited.chords != earlier.chords
  if is_new_edition { own.edition = new_uuid() }

  // If the browser refuses the edit, a reload brings back the earlier song, which should be whole.
  if store(edited, own) and is_new_edition { kept.drop_everything(earlier) }
  Song { ..edited, own }
}

pub fn remove(song: Song) {
  now = song.latest_in(newest()) else return
  shelf.remove("{folder}{now.id()}")
  kept.drop_everything(now)
}

fn store(song: Song, own: Own) -> Bool {
  shelf.put("{folder}{own.id}", manuscript.write(song, own), :song)
}

fn new_uuid() -> Uuid { Uuid.of(page.uuid()) else panic("a UUID has 36 characters") }
