// Notes, and the names that they share from one octave to the next.

// Each black key has one spelling, and the songs keep to keys in which that's the right one.
pub table NoteName | label: Str {
  c                | "C"
  c_sharp          | "C♯"
  d                | "D"
  e_flat           | "E♭"
  e                | "E"
  f                | "F"
  f_sharp          | "F♯"
  g                | "G"
  g_sharp          | "G♯"
  a                | "A"
  b_flat           | "B♭"
  b                | "B"
}

pub const octave = 12

// A note is its MIDI number, which counts semitones, with middle C at 60.
pub type Note = Int where 0 <= it < 128

pub fn name_of(note: Note) -> NoteName {
  claim Int(result) == note % 12

  NoteName.all[note % octave]
}

// The name with its octave, such as "C4" for middle C.
pub fn full_name(note: Note) -> Text { "{name_of(note).label}{note / octave - 1}" }

// The pitch in hertz, in equal temperament with A4 at 440.
pub fn frequency(note: Note) -> F64 { 440.0 * (F64(note - 69) / 12.0).exp2() }

// Writes names as a sentence would, as in "C, E and G".
pub fn in_words(names: [NoteName]) -> Text {
  last = names.last() else return ""
  others = names[..names.size - 1].map(name => name.label).join(", ")
  if others.is_empty() { last.label } else { "{others} and {last.label}" }
}

expect full_name(60) == "C4" and full_name(59) == "B3" and full_name(70) == "B♭4"
expect frequency(69) == 440.0 and frequency(57) == 220.0 and frequency(60).is_near(261.63, 0.01)
expect in_words([:c]) == "C" and in_words([:c, :e, :g]) == "C, E and G"
