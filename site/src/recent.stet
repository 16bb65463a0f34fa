// The order in which songs last had a chord reached, which is kept in the browser. It's one list
// for all the songs, so it's a slot, and not a text on the shelf.
import json { Json }
import storage
import ./song_key { key_of }
import ./songs { Song }

// The songs' keys, the most recent first. Times wouldn't do, since a device's clock can be put
// back.
data Recent { keys: List<Text> = [] }

// Browsers already hold this as "titles", from when the five were the only songs and every key was
// a title.
Recent is Json { keys as "titles" }

// Nothing that a player has earned is lost with this, so there's no notice if it can't be saved.
live saved = storage.slot("recent", Recent {}, shows_notice: false)

// Of these songs, the one in which a chord was most recently reached, or else the first.
pub fn latest_of(songs: [Song]) -> Song? {
  keys = @saved.value.keys
  songs.min_by(song => keys.find(key_of(song)) else keys.size)
}

pub fn put_first(song: Song) {
  key = key_of(song)
  @saved.change(it => {
    it.keys.retain(other => other != key)
    it.keys.insert(0, key)
  })
}

pub fn drop(song: Song) {
  key = key_of(song)
  if @saved.value.keys.has(key) { @saved.change(it => it.keys.retain(other => other != key)) }
}
