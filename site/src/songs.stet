// What a song is: a series of chords, and a block in which they can be played.
import ./block { Block }
import ./chords { Chord }
import ./notes { Spelling, usual }
import ./window_set { WindowSet }

// What only a song of the player's own has. Its `id` and its `position` among the others never
// change. It gets a new `edition` whenever its chords do, and `typed` has those as the player wrote
// them.
pub data Own { id: Uuid, position: u32, edition: Uuid, typed: Text }

pub type Uuid = Text where it.size == 36

// The first chord is given: it's the one that the `opening` windows make.
pub data Song {
  title: Text,
  block: Block,
  opening: WindowSet,
  chords: List<Chord>,
  spelling: Spelling = usual,
  own: Own? = none,
} where chords.size >= 2 and chords[0].matches(opening.notes(block))

pub fn Song.changes(self) -> Int { @chords.size - 1 }

// What tells a song from the others, however it's edited.
pub fn Song.id(self) -> Text { @own?.id else @title }

// This song as it is among these, which is none if it's been removed.
pub fn Song.latest_in(self, songs: [Song]) -> Song? {
  id = @id()
  songs.first_where(other => other.id() == id)
}
