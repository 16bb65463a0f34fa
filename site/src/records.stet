// The fewest throws in which each song has been finished, kept in the browser.
import json { Json }
import storage
import ./songs { Song, songs }

data Records { fewest_throws: Map<Text, Int> = Map() }
Records is Json

live saved = storage.slot("records", Records {})

pub fn best(song: Song) -> Int? { @saved.value.fewest_throws.get(song.title) }

// The number of the first song that hasn't been finished, if there is one.
pub fn first_unfinished() -> Int? { songs.find_where(song => best(song) is none) }

pub fn add(song: Song, throws: Int) {
  @saved.change(it => {
    it.fewest_throws[song.title] = min(throws, it.fewest_throws.get(song.title) else throws)
  })
}
