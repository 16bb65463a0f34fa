// The five songs that come with the game. Each has a block whose notes and balconies were arranged
// for its chords.
import ./block { Block }
import ./chords { Chord, Quality }
import ./notes { NoteName }
import ./songs { Song }
import ./window_set { WindowSet }

// Which of the five this is, counting from 0. A song's `own` doesn't tell, since one that has just
// been built has none yet.
pub fn number_of(song: Song) -> Int? { all.find(song) }

pub fn has(song: Song) -> Bool { number_of(song) is not none }

fn chord(root: NoteName, quality: Quality) -> Chord { Chord { root, quality } }

pub const all: List<Song> = [
  Song {
    title: "Lamplighting",
    block: Block {
      notes: [53, 57, 55, 60, 62, 59, 67, 65, 64, 72, 71, 69],
      balconies: [2, 5, 10, 11],
    },
    opening: WindowSet.of([2, 8, 9]),
    chords: [
      chord(:c, :major), chord(:a, :minor), chord(:f, :major), chord(:c, :suspended),
      chord(:c, :major),
    ],
  },
  Song {
    title: "Washing Line",
    block: Block {
      notes: [55, 57, 59, 62, 64, 60, 69, 66, 67, 72, 71, 74],
      balconies: [0, 4, 5, 8],
    },
    opening: WindowSet.of([2, 8, 11]),
    chords: [
      chord(:g, :major), chord(:b, :minor), chord(:e, :minor), chord(:c, :major),
      chord(:d, :suspended), chord(:d, :major), chord(:g, :major),
    ],
  },
  Song {
    title: "Blue Hour",
    block: Block {
      notes: [52, 57, 53, 60, 59, 62, 67, 65, 64, 72, 69, 68],
      balconies: [0, 1, 2, 8],
    },
    opening: WindowSet.of([0, 9, 10]),
    chords: [
      chord(:a, :minor), chord(:c, :major), chord(:f, :major), chord(:d, :minor),
      chord(:e, :suspended), chord(:e, :major), chord(:a, :minor),
    ],
  },
  Song {
    title: "Night Bus",
    block: Block {
      notes: [57, 55, 53, 60, 58, 62, 67, 64, 65, 69, 70, 72],
      balconies: [1, 3, 6, 8, 11],
    },
    opening: WindowSet.of([0, 2, 3]),
    chords: [
      chord(:f, :major), chord(:a, :minor_seventh), chord(:d, :minor_seventh),
      chord(:b_flat, :major_seventh), chord(:g, :minor_seventh), chord(:c, :seventh),
      chord(:f, :major),
    ],
  },
  Song {
    title: "Last One Up",
    block: Block {
      notes: [50, 55, 57, 59, 61, 62, 64, 66, 67, 69, 70, 74],
      balconies: [0, 2, 4, 6, 9],
    },
    opening: WindowSet.of([0, 2, 7]),
    chords: [
      chord(:d, :major), chord(:f_sharp, :minor), chord(:b, :minor), chord(:g, :major),
      chord(:g, :minor), chord(:d, :major), chord(:a, :suspended), chord(:a, :seventh),
      chord(:d, :major),
    ],
  },
]
