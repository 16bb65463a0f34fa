import random
import ./five
import ./notes { in_words }

fn listed(text: Str) -> Text {
  chart = Chart.read(text)
  chart.chords.map(chord => chord.symbol(chart.spelling)).join(" ")
}

fn tiles(text: Str, position: Int) -> Text {
  chart = Chart.read(text)
  in_words(chart.chords[position].names(), chart.spelling)
}

test "chords are separated by spaces, commas, bars or dots" {
  expect listed("C G | Am, Am F") == "C G Am F"
  expect listed("|Csus4·B♭maj7,,F♯m7|\tBb7\u{a0}Bm\nAb ") == "Csus4 B♭maj7 F♯m7 B♭7 Bm A♭"
}

test "a chord that's repeated straight away counts once, as it was first spelled" {
  expect listed("A7 A7 A7 A7 D7 D7 A7 A7 E7 D7 A7 A7 A7") == "A7 D7 A7 E7 D7 A7"
  expect listed("Db C# D♭ G") == "D♭ G"
}

test "the first word that isn't a chord is refused, however many chords there are" {
  word =
    each("Hm", "G/B", "am", "Cb", "E#", "F♭", "B♯", "C##", "Bbb", "CM7", "Csus", "C7m", "♭", "é")
  expect Chart.read("C {word} Cdim") fails BadChart.not_a_chord(found) and found == word
  expect Chart.read("{"C G ".repeat(7)}{word}") fails BadChart.not_a_chord(_)
}

test "there are 2 to 12 chords" {
  expect Chart.read(" , | ") fails BadChart.too_few(0)
  expect Chart.read("C# Db") fails BadChart.too_few(1)
  expect Chart.read("C G ".repeat(6)).chords.size == 12
  expect Chart.read("C G C G C G C G C G C G C") fails BadChart.too_many(13)
}

test "a black key that's no root is named by the first chord that has it, as that was typed" {
  expect listed("Ab Fm Db Eb7") == "A♭ Fm D♭ E♭7" and tiles("Ab Fm Db Eb7", 0) == "A♭, C and E♭"
  expect tiles("E B C#m A", 1) == "B, D♯ and F♯"
  expect tiles("E Fm C", 1) == "F, G♯ and C" and tiles("Fm E C", 1) == "E, A♭ and B"
}

test "a black key that's a root has the name that was typed for the first such chord" {
  expect listed("D F#7 G Bb C D") == "D F♯7 G B♭ C D"
  expect tiles("D F#7 G Bb C D", 1) == "F♯, B♭, C♯ and E"
  expect listed("C E F Ab Bb C") == "C E F A♭ B♭ C"
  expect listed("Bmaj7 D7 Gmaj7 Bb7 Ebmaj7 F#7 Bmaj7") == "Bmaj7 D7 Gmaj7 B♭7 E♭maj7 F♯7 Bmaj7"
  expect listed("E Fm Ab") == "E Fm A♭"
  expect tiles("E Fm Ab", 1) == "F, A♭ and C" and tiles("E Fm Ab", 2) == "A♭, C and E♭"
  expect listed("C# F Db G") == "C♯ F C♯ G"
}

test "a white key keeps its plain letter, and a black key in no chord its usual name" {
  expect tiles("Cmaj7 F#maj7", 1) == "F♯, A♯, C♯ and F" and tiles("Gbm7 C", 0) == "G♭, A, D♭ and E"
  expect Chart.read("C G").spelling == usual
}

// A chord's black keys are all flats or all sharps, and these are the plain letters that have
// flats.
const with_flats = "Cm C7 Cm7 Fm Fsus4 F7 Fm7 Gm Gm7"

test "every chord that can be typed is spelled as a musician would" {
  root = each("A B C D E F G A# C# D# F# G# Ab Bb Db Eb Gb".words().list())
  for quality in Quality.all {
    word = "{root}{quality.suffix}"
    has_flats = root.ends_with("b") or with_flats.words().list().has(word)
    expect not tiles("{word} E B", 0).contains(if has_flats { "♯" } else { "♭" })
    expect listed("{word} E B").starts_with("{word.replace("#", "♯").replace("b", "♭")} ")
  }
}

// Each way to write a root, with its key's number.
const roots: List<(Text, Int)> = [
  ("C", 0), ("C♯", 1), ("D♭", 1), ("D", 2), ("D♯", 3), ("E♭", 3), ("E", 4), ("F", 5), ("F♯", 6),
  ("G♭", 6), ("G", 7), ("G♯", 8), ("A♭", 8), ("A", 9), ("A♯", 10), ("B♭", 10), ("B", 11),
]

test "in any song, each root is listed as it was first typed" (seed: Int) {
  var rng = random.new(seed), first_names = Map<Int, Text>()
  var words = List<Text>(), expected = List<Text>()
  for _ in 0..most_chords {
    (root, key) = roots[rng.below(roots.size)]
    suffix = Quality.all[rng.below(Quality.all.size)].suffix
    words.push("{root.replace("♯", "#").replace("♭", "b")}{suffix}")
    shown = "{first_names.get_or_insert(key, root)}{suffix}"
    if expected.last() != shown { expected.push(shown) }
  }

  expect listed(words.join(" ")) == expected.join(" ")
}

test "each of the five songs reads back from its listing, with the names that it's always had" {
  song = each(five.all)
  chart = Chart.read(song.chords.map(chord => chord.symbol(usual)).join(" · "))
  expect chart.chords == song.chords and chart.spelling == song.spelling
}
