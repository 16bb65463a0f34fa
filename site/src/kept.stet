// All that the browser keeps of playing a song: its place, its evening song, its best score and how
// recently it was played.
import ./game { Game }
import ./keepsake
import ./recent
import ./records
import ./shelf
import ./song_key { key_of }
import ./songs { Song }

fn place_key(song: Song) -> Text { "place/{key_of(song)}" }
fn evening_key(song: Song) -> Text { "evening/{key_of(song)}" }

// The game at its last chord, if the song is half played.
pub fn place(song: Song) -> Game? { keepsake.read_place(song, try shelf.get(place_key(song))) }

// The game to play on from. Going by an old place would replace a newer one from another tab.
pub fn place_or_opening(song: Song) -> Game {
  text = shelf.get_newest(place_key(song)) else return Game(song)
  keepsake.read_place(song, text) else Game(song)
}

// The game as it was most recently finished.
pub fn evening_song(song: Song) -> Game? {
  keepsake.read_evening_song(song, try shelf.get(evening_key(song)))
}

pub fn has_anything(song: Song) -> Bool {
  place(song) is not none or evening_song(song) is not none or records.best(song) is not none
}

// Keeps a game in which a chord has just counted.
pub fn add(game: Game) {
  put_place_or_evening_song(game)
  if game.is_finished() { records.add(game.song, game.total_throws()) }
  recent.put_first(game.song)
}

fn put_place_or_evening_song(game: Game) {
  // No other song is touched, and only a finish replaces the evening song.
  claim before shelf.set(key, text) {
    key == place_key(game.song)
      or (key == evening_key(game.song) and game.is_finished() and text is not none)
  }

  if game.is_finished() {
    drop_place(game.song)
    shelf.put(evening_key(game.song), keepsake.write(game), :evening_song)
  } else {
    shelf.put(place_key(game.song), keepsake.write(game), :place)
  }
}

pub fn drop_everything(song: Song) {
  drop_place_and_evening_song(song)
  records.drop(song)
  recent.drop(song)
}

fn drop_place_and_evening_song(song: Song) {
  claim before shelf.set(dropped, _) { dropped == place_key(song) or dropped == evening_key(song) }

  drop_place(song)
  shelf.remove(evening_key(song))
}

pub fn drop_place(song: Song) {
  claim before shelf.set(key, _) { key == place_key(song) }

  shelf.remove(place_key(song))
}

pub proof fn nothing_shares_a_key(song: Song, other: Song) {
  claim place_key(song) != evening_key(other)
  claim if key_of(song) != key_of(other) {
    place_key(song) != place_key(other) and evening_key(song) != evening_key(other)
  }
}
