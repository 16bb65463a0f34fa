// The songs. Each is a series of chords, and a block whose notes and balconies were arranged for
// it.
import ./block { Block }
import ./chords { Chord, Quality }
import ./notes { NoteName, Spelling, usual }
import ./window_set { WindowSet }

// What only a song of the player's own has. Its `id` and its `position` among the others never
// change. It gets a new `edition` whenever its chords do, and `typed` has those as the player wrote
// them.
pub data Own { id: Uuid, position: u32, edition: Uuid, typed: Text }

pub type Uuid = Text where it.size == 36

// The first chord is given: it's the one that the `opening` windows make.
pub data Song {
  title: Text,
  block: Block,
  opening: WindowSet,
  chords: List<Chord>,
  spelling: Spelling = usual,
  own: Own? = none,
} where chords.size >= 2 and chords[0].matches(opening.notes(block))

pub fn Song.changes(self) -> Int { @chords.size - 1 }

// What tells a song from the others, however it's edited.
pub fn Song.id(self) -> Text { @own?.id else @title }

// What a song's place, best score and evening song are kept under. It has the chords themselves, so
// that not even a change to them by hand inherits a score.
pub fn Song.key(self) -> Text {
  own = @own else return @title
  "{own.id}/{own.edition}/{@chords.map(chord => chord.symbol(usual)).join(" ")}"
}

fn chord(root: NoteName, quality: Quality) -> Chord { Chord { root, quality } }

pub const songs: List<Song> = [
  Song {
    title: "Lamplighting",
    block: Block {
      notes: [53, 57, 55, 60, 62, 59, 67, 65, 64, 72, 71, 69],
      balconies: [2, 5, 10, 11],
    },
    opening: WindowSet.of([2, 8, 9]),
    chords: [
      chord(:c, :major), chord(:a, :minor), chord(:f, :major), chord(:c, :suspended),
      chord(:c, :major),
    ],
  },
  Song {
    title: "Washing Line",
    block: Block {
      notes: [55, 57, 59, 62, 64, 60, 69, 66, 67, 72, 71, 74],
      balconies: [0, 4, 5, 8],
    },
    opening: WindowSet.of([2, 8, 11]),
    chords: [
      chord(:g, :major), chord(:b, :minor), chord(:e, :minor), chord(:c, :major),
      chord(:d, :suspended), chord(:d, :major), chord(:g, :major),
    ],
  },
  Song {
    title: "Blue Hour",
    block: Block {
      notes: [52, 57, 53, 60, 59, 62, 67, 65, 64, 72, 69, 68],
      balconies: [0, 1, 2, 8],
    },
    opening: WindowSet.of([0, 9, 10]),
    chords: [
      chord(:a, :minor), chord(:c, :major), chord(:f, :major), chord(:d, :minor),
      chord(:e, :suspended), chord(:e, :major), chord(:a, :minor),
    ],
  },
  Song {
    title: "Night Bus",
    block: Block {
      notes: [57, 55, 53, 60, 58, 62, 67, 64, 65, 69, 70, 72],
      balconies: [1, 3, 6, 8, 11],
    },
    opening: WindowSet.of([0, 2, 3]),
    chords: [
      chord(:f, :major), chord(:a, :minor_seventh), chord(:d, :minor_seventh),
      chord(:b_flat, :major_seventh), chord(:g, :minor_seventh), chord(:c, :seventh),
      chord(:f, :major),
    ],
  },
  Song {
    title: "Last One Up",
    block: Block {
      notes: [50, 55, 57, 59, 61, 62, 64, 66, 67, 69, 70, 74],
      balconies: [0, 2, 4, 6, 9],
    },
    opening: WindowSet.of([0, 2, 7]),
    chords: [
      chord(:d, :major), chord(:f_sharp, :minor), chord(:b, :minor), chord(:g, :major),
      chord(:g, :minor), chord(:d, :major), chord(:a, :suspended), chord(:a, :seventh),
      chord(:d, :major),
    ],
  },
]

// These are kept by title, so two with one title would share all that the browser keeps.
expect Set.of(songs.map(song => song.title)).size == songs.size

pub proof fn different_songs_have_different_keys(song: Song, other: Song) {
  claim if song.own is some(own) and other.own is some(others) and song.key() == other.key() {
    own.id == others.id and own.edition == others.edition
  }

  // The five are kept under their titles, which are too short to be any other song's key.
  claim if song.own is none { song.key() == song.title } else { song.key().size > 72 }
}

expect songs.all(song => song.own is none and song.title.size < 36)
