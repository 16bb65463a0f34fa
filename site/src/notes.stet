// Notes, and the names that they share from one octave to the next.

pub table NoteName | as_sharp: Str | as_flat: Str {
  c                | "C"           | "C"
  c_sharp          | "C♯"          | "D♭"
  d                | "D"           | "D"
  e_flat           | "D♯"          | "E♭"
  e                | "E"           | "E"
  f                | "F"           | "F"
  f_sharp          | "F♯"          | "G♭"
  g                | "G"           | "G"
  g_sharp          | "G♯"          | "A♭"
  a                | "A"           | "A"
  b_flat           | "A♯"          | "B♭"
  b                | "B"           | "B"
}

pub fn NoteName.is_black(self) -> Bool { @as_sharp != @as_flat }

// A song's one name for each black key. Those that aren't flats are sharps.
pub data Spelling { flats: List<NoteName> }

pub const usual = Spelling { flats: [:e_flat, :b_flat] }

pub fn NoteName.label(self, spelling: Spelling) -> Text {
  if spelling.flats.has(self) { @as_flat } else { @as_sharp }
}

pub const octave = 12

// A note is its MIDI number, which counts semitones, with middle C at 60.
pub type Note = Int where 0 <= it < 128

pub fn name_of(note: Note) -> NoteName {
  claim Int(result) == note % 12

  NoteName.all[note % octave]
}

// The name with its octave, such as "C4" for middle C.
pub fn full_name(note: Note, spelling: Spelling) -> Text {
  "{name_of(note).label(spelling)}{note / octave - 1}"
}

// The pitch in hertz, in equal temperament with A4 at 440.
pub fn frequency(note: Note) -> F64 { 440.0 * (F64(note - 69) / 12.0).exp2() }

// Writes names as a sentence would, as in "C, E and G".
pub fn in_words(names: [NoteName], spelling: Spelling) -> Text {
  last = names.last() else return ""
  others = names[..names.size - 1].map(name => name.label(spelling)).join(", ")
  if others.is_empty() { last.label(spelling) } else { "{others} and {last.label(spelling)}" }
}

expect full_name(60, usual) == "C4" and full_name(59, usual) == "B3"
expect full_name(70, usual) == "B♭4" and full_name(70, Spelling { flats: [] }) == "A♯4"
expect frequency(69) == 440.0 and frequency(57) == 220.0 and frequency(60).is_near(261.63, 0.01)
expect in_words([:c], usual) == "C" and in_words([:c, :e, :g], usual) == "C, E and G"
