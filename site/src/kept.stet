// What the browser keeps of each song, besides its best score.
import json { Json }
import storage
import ./game { Game }
import ./keepsake
import ./library
import ./records
import ./shelf
import ./song_key { key_of }
import ./songs { Song }

// The songs' keys, starting with the one in which a chord was most recently reached. Times
// wouldn't do, since a device's clock can be put back.
data Recent { keys: List<Text> = [] }
Recent is Json { keys as "titles" }

// Nothing that a player has earned is lost with this, so there's no notice if it can't be saved.
live recent = storage.slot("recent", Recent {}, shows_notice: false)

fn place_key(song: Song) -> Text { "place/{key_of(song)}" }
fn evening_key(song: Song) -> Text { "evening/{key_of(song)}" }

// The game at its last chord, if the song is half played.
pub fn place(song: Song) -> Game? { keepsake.read_place(song, try shelf.get(place_key(song))) }

pub fn place_or_opening(song: Song) -> Game {
  // Playing on from an old place would replace a newer one, so this doesn't wait to hear of it.
  shelf.read_again()
  place(song) else Game(song)
}

// The game as it was most recently finished.
pub fn evening_song(song: Song) -> Game? {
  keepsake.read_evening_song(song, try shelf.get(evening_key(song)))
}

// The half-played song in which a chord was most recently reached, if there is one.
pub fn latest_half_played() -> Song? {
  keys = @recent.value.keys
  half_played = library.all.filter(song => place(song) is not none)
  half_played.min_by(song => keys.find(key_of(song)) else keys.size)
}

// Keeps a game in which a chord has just counted, unless another tab has removed its song or
// changed its chords.
pub fn keep(game: Game) {
  shelf.read_again()
  if library.same_edition(game.song) is none { return }
  shelve(game)
  if game.is_finished() { records.add(game.song, game.total_throws()) }
  key = key_of(game.song)
  @recent.change(it => {
    it.keys.retain(other => other != key)
    it.keys.insert(0, key)
  })
}

fn shelve(game: Game) {
  // No other song is touched, and only a finish replaces the evening song.
  claim before shelf.set(key, text) {
    key == place_key(game.song)
      or (key == evening_key(game.song) and game.is_finished() and text is not none)
  }

  if game.is_finished() {
    drop_place(game.song)
    shelf.put(evening_key(game.song), keepsake.write(game), :evening_song)
  } else {
    shelf.put(place_key(game.song), keepsake.write(game), :place)
  }
}

pub fn drop_place(song: Song) {
  claim before shelf.set(key, _) { key == place_key(song) }

  shelf.remove(place_key(song))
}

pub fn has_anything(song: Song) -> Bool {
  place(song) is not none or evening_song(song) is not none or records.best(song) is not none
}

fn unshelve(song: Song) {
  claim before shelf.set(dropped, _) { dropped == place_key(song) or dropped == evening_key(song) }

  drop_place(song)
  shelf.remove(evening_key(song))
}

pub fn drop_everything(song: Song) {
  unshelve(song)
  records.drop(song)
  key = key_of(song)
  if @recent.value.keys.has(key) { @recent.change(it => it.keys.retain(other => other != key)) }
}

pub proof fn nothing_shares_a_key(song: Song, other: Song) {
  claim place_key(song) != evening_key(other)
  claim if key_of(song) != key_of(other) {
    place_key(song) != place_key(other) and evening_key(song) != evening_key(other)
  }
}
