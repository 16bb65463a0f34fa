// The fewest throws in which each song has been finished, kept in the browser.
import json { Json }
import storage
import ./library
import ./song_key { key_of }
import ./songs { Song }

data Records { fewest_throws: Map<Text, Int> = Map() }
Records is Json

live saved = storage.slot("records", Records {})

pub fn best(song: Song) -> Int? { @saved.value.fewest_throws.get(key_of(song)) }

// The first song that hasn't been finished, if there is one.
pub fn first_unfinished() -> Song? { library.all.first_where(song => best(song) is none) }

pub fn drop(song: Song) {
  if best(song) is none { return }
  key = key_of(song)
  @saved.change(it => it.fewest_throws.retain((other, _) => other != key))
}

pub fn add(song: Song, throws: Int) {
  key = key_of(song)
  @saved.change(it => {
    it.fewest_throws[key] = min(throws, it.fewest_throws.get(key) else throws)
  })
}
