// Reads the chords that a player types, and works out what to call their black keys.
import unicode
import ./chords { Chord, Quality }
import ./notes { NoteName, Spelling, octave, usual }

pub const fewest_chords = 2
pub const most_chords = 12

pub type Chart { pub readonly chords: List<Chord>, pub readonly spelling: Spelling }
  claim 2 <= @chords.size <= 12
  claim every i in 1..@chords.size { @chords[i] != @chords[i - 1] }

pub type BadChart = not_a_chord(Text) | too_few(Int) | too_many(Int)

// `letter` is the white key that the root was named after, which is D for D♭ and C for C♯.
type Typed { chord: Chord, letter: NoteName }
  claim not @letter.is_black()
  claim if @chord.root.is_black() {
    @chord.root == moved(@letter, 1) or @chord.root == moved(@letter, -1)
  } else {
    @chord.root == @letter
  }

const letters: List<NoteName> = [:c, :d, :e, :f, :g, :a, :b]
const accidentals: List<(Text, Int)> = [("#", 1), ("♯", 1), ("b", -1), ("♭", -1)]

pub fn Chart.read(text: Str) -> Chart {
  var typed = List<Typed>()
  for word in unicode.words(text.replace(",", " ").replace("|", " ").replace("·", " ")) {
    invariant every i in 1..typed.size { typed[i].chord != typed[i - 1].chord }

    next = read_chord(word) else fail BadChart.not_a_chord(word)
    if typed.last()?.chord != next.chord { typed.push(next) }
  }

  if typed.size < fewest_chords { fail BadChart.too_few(typed.size) }
  if typed.size > most_chords { fail BadChart.too_many(typed.size) }
  Chart { chords: typed.map(it => it.chord), spelling: spelling_of(typed) }
}

fn read_chord(word: Str) -> Typed? {
  letter = try letters.first_where(letter => word.starts_with(letter.label(usual)))
  (root, suffix) = try read_root(letter, word[1..])
  quality = try Quality.all.first_where(quality => quality.suffix == suffix)
  Typed { chord: Chord { root, quality }, letter }
}

// Applies the sharp or flat that `rest` may start with, and returns what follows it too.
fn read_root(letter: NoteName, rest: Str) -> (NoteName, Str)? {
  for (sign, semitones) in accidentals {
    suffix = rest.strip_prefix(sign) else continue
    root = moved(letter, semitones)
    return if root.is_black() { (root, suffix) } else { none }
  }

  (letter, rest)
}

fn moved(name: NoteName, semitones: Int) -> NoteName {
  NoteName.all[(Int(name) + semitones).floor_mod(octave)]
}

fn spelling_of(typed: [Typed]) -> Spelling {
  // A root is shown with the letter that was typed, unless it was spelled another way earlier.
  claim every i, it in typed {
    it.chord.root.label(result).starts_with(it.letter.label(usual)) or any j in 0..i {
      typed[j].chord.root == it.chord.root and typed[j].letter != it.letter
    }
  }

  flats = NoteName.all.filter(name => match chord_that_names(name, typed) {
    some(first) => name.is_black() and first.letter_for(name) == moved(name, 1)
    none => usual.flats.has(name)
  })

  spelling = Spelling { flats }
  prove every it in typed {
    chord_that_names(it.chord.root, typed) is some(first)
      and it.chord.root.label(spelling).starts_with(first.letter.label(usual))
  } by {
    if chord_that_names(it.chord.root, typed) is some(first) { keeps_its_letter(first, spelling) }
  }

  spelling
}

proof fn keeps_its_letter(first: Typed, spelling: Spelling) {
  spec root = first.chord.root

  require spelling.flats.has(root) == (root.is_black() and first.letter_for(root) == moved(root, 1))

  claim root.label(spelling).starts_with(first.letter.label(usual))
}

// The first chord that has this name as its root, or else the first that has it at all.
fn chord_that_names(name: NoteName, typed: [Typed]) -> Typed? {
  typed.first_where(it => it.chord.root == name) else typed.first_where(it => it.chord.has(name))
}

// A musician counts letters up from the root, so the third of F minor is A♭ and never G♯.
fn Typed.letter_for(self, name: NoteName) -> NoteName {
  root = letters.find(@letter) else panic("a letter is a white key")
  letters[(root + degree(@chord.interval_to(name)) - 1) % letters.size]
}

// Whether a chord's note is its root, or its third, fourth, fifth or seventh.
table degree(semitones: Int) -> Int {
  0      => 1
  3 or 4 => 3
  5      => 4
  7      => 5
  else   => 7
}
