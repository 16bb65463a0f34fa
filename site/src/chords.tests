import ./notes { in_words, usual }

const c_major = Chord { root: :c, quality: :major }

fn spelled(root: NoteName, quality: Quality) -> Text {
  in_words(Chord { root, quality }.names(), usual)
}

test "each kind of chord has the notes that a musician would give it" {
  expect spelled(:a, :major) == "A, C♯ and E"
  expect spelled(:g, :minor) == "G, B♭ and D"
  expect spelled(:d, :suspended) == "D, G and A"
  expect spelled(:e, :seventh) == "E, G♯, B and D"
  expect spelled(:f, :major_seventh) == "F, A, C and E"
  expect spelled(:b, :minor_seventh) == "B, D, F♯ and A"
}

test "a chord matches in any octave or order, and with notes doubled" {
  expect c_major.matches([60, 64, 67])
  expect c_major.matches([76, 43, 60, 48, 55])
}

test "a chord doesn't match with a note too few or too many" {
  expect not c_major.matches([48, 60, 64])
  expect not c_major.matches([60, 64, 67, 71])
}

test "the difference names each extra and missing note once" {
  expect c_major.difference([57, 60, 65, 69]) == Difference { extra: [:f, :a], missing: [:e, :g] }
  expect c_major.difference([]) == Difference { extra: [], missing: [:c, :e, :g] }
}

test "every chord is recognized as itself" (chord: Chord) {
  sounding: List<Note> = chord.names().map(name => 60 + Int(name))
  expect recognize(sounding) == chord
}

expect recognize([60, 61, 62]) is none
expect Chord { root: :f_sharp, quality: :minor }.symbol(usual) == "F♯m"
