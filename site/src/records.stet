// The fewest throws in which each song has been finished, kept in the browser. They're all in one
// slot, and not on the shelf, because browsers have held them so since before there was a shelf. A
// slot shows its own notice if it can't be saved.
import json { Json }
import storage
import ./song_key { key_of }
import ./songs { Song }

data Records { fewest_throws: Map<Text, Int> = Map() }
Records is Json

live saved = storage.slot("records", Records {})

pub fn best(song: Song) -> Int? { @saved.value.fewest_throws.get(key_of(song)) }

pub fn drop(song: Song) {
  if best(song) is none { return }
  key = key_of(song)
  @saved.change(it => it.fewest_throws.retain((other, _) => other != key))
}

pub fn add(song: Song, throws: Int) {
  key = key_of(song)
  @saved.change(it => {
    it.fewest_throws[key] = min(throws, it.fewest_throws.get(key) else throws)
  })
}
