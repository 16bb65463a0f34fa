import ./chords { Quality }
import ./notes { usual }
import ./reach { voicings }
import ./routes { Puzzle }
import ./survey { survey }

fn built(chords: Str) -> Song {
  build("A song", Chart.read(chords)) else panic("there's no block for {chords}")
}

fn expect_keeps_the_rules(song: Song) {
  notes = song.block.notes
  expect Set.of(notes).size == 12 and notes.all(note => 48 <= note <= 76)
  expect Set.of(song.block.balconies).size >= 3
  expect song.opening.list().size == song.chords[0].names().size
}

test "hints reach each chord of a built song from every voicing of the one before" {
  set_time_limit(120s)
  song = built(
    each(
      "C G Am F",
      "Am G F E",
      "D A Bm F#m G D G A",
      "Bm F#7 A E G D Em F#7",
      "C G D A E B F# Db Ab Eb Bb F",
      "Bmaj7 D7 Gmaj7 Bb7 Ebmaj7 Am7 D7 Gmaj7 Bb7 Ebmaj7 F#7 Bmaj7",
      "Cmaj7 F#maj7",
      "F F7",
    )
  )
  expect_keeps_the_rules(song)
  shots = survey(song.block)
  for i in 0..song.changes() {
    for lights in voicings(song.block, song.chords[i]) {
      puzzle = Puzzle { block: song.block, lights, chord: song.chords[i + 1] }
      expect puzzle.find_route(shots, 2) is not none
    }
  }
}

test "there's a block even if no chord shares a note with the one before" {
  set_time_limit(120s)
  expect_keeps_the_rules(
    built(
      each(
        "Cmaj7 F#maj7 Cmaj7",
        "C7 C#7 D7 D#7 E7 F7 F#7 G7 G#7 A7 A#7 B7",
        "Cm7 C#m7 Dm7 D#m7 Em7 Fm7 F#m7 Gm7 G#m7 Am7 A#m7 Bm7",
      )
    )
  )
}

test "there's a block for chords that are picked at random" {
  set_time_limit(120s)
  var rng = random.new(each(0..40))
  chords = List.filled_by(rng.between(3, 12), _ => Chord {
    root: NoteName.all[rng.below(12)],
    quality: Quality.all[rng.below(6)],
  })

  expect_keeps_the_rules(built(chords.map(chord => chord.symbol(usual)).join(" ")))
}

test "the same chords give the same block, whatever their title or spelling" {
  (sharp, flat) = (built("C# F# G#7"), try build("Another", Chart.read("Db | Gb Gb, A♭7")))
  expect sharp.block == flat.block and sharp.opening == flat.opening

  // A later version of the page has to give this block too.
  expect built("C G Am F").block
    == Block { notes: [55, 52, 48, 59, 57, 62, 71, 67, 65, 76, 74, 72], balconies: [0, 1, 2] }
}

test "if no block that's drawn is fit, there's no song" {
  expect build("A song", Chart.read("C7 C#7 D7 D#7 E7 F7 F#7 G7 G#7 A7 A#7 B7"), draws: 1) is none
}
