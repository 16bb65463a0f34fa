// Chords, and how the notes that are sounding differ from one.
import ./notes { Note, NoteName, Spelling, name_of, octave }

pub table Quality | suffix: Str | words: Str {
  major           | ""          | "major"
  minor           | "m"         | "minor"
  suspended       | "sus4"      | "suspended"
  seventh         | "7"         | "seventh"
  major_seventh   | "maj7"      | "major seventh"
  minor_seventh   | "m7"        | "minor seventh"
}

// Whether a chord has the note that's this many semitones above its root.
table has_interval(quality: Quality, semitones: Int) -> Bool {
  :major         | 0 or 4 or 7       => true
  :minor         | 0 or 3 or 7       => true
  :suspended     | 0 or 5 or 7       => true
  :seventh       | 0 or 4 or 7 or 10 => true
  :major_seventh | 0 or 4 or 7 or 11 => true
  :minor_seventh | 0 or 3 or 7 or 10 => true
  _              | _                 => false
}

pub data Chord { root: NoteName, quality: Quality }

pub fn Chord.symbol(self, spelling: Spelling) -> Text { "{@root.label(spelling)}{@quality.suffix}" }
pub fn Chord.title(self, spelling: Spelling) -> Text { "{@root.label(spelling)} {@quality.words}" }

pub fn Chord.interval_to(self, name: NoteName) -> Int { (Int(name) - Int(@root) + octave) % octave }

pub fn Chord.has(self, name: NoteName) -> Bool {
  claim result
    == any semitones in intervals(@quality) { (Int(@root) + semitones) % 12 == Int(name) }

  has_interval(@quality, @interval_to(name))
}

// Each kind of chord as a musician would build it, a third or a fourth at a time.
spec fn intervals(quality: Quality) -> [Int] {
  (minor_third, major_third, fourth, fifth) = (3, 4, 5, 7)
  match quality {
    :major => [0, major_third, fifth]
    :minor => [0, minor_third, fifth]
    :suspended => [0, fourth, fifth]
    :seventh => [0, major_third, fifth, fifth + minor_third]
    :major_seventh => [0, major_third, fifth, fifth + major_third]
    :minor_seventh => [0, minor_third, fifth, fifth + minor_third]
  }
}

// The chord's note names, from its root upward.
pub fn Chord.names(self) -> List<NoteName> {
  claim every name: NoteName { result.has(name) == @has(name) }

  NoteName.all.filter(name => @has(name)).sorted_by(name => @interval_to(name))
}

pub fn is_heard(name: NoteName, sounding: [Note]) -> Bool {
  claim result == any note in sounding { note % 12 == Int(name) }

  sounding.any(note => name_of(note) == name)
}

// A chord matches by its note names alone, so octaves, order and doubling make no difference.
pub fn Chord.matches(self, sounding: [Note]) -> Bool {
  claim result == every name: NoteName { @has(name) == is_heard(name, sounding) }

  sounding.all(note => @has(name_of(note)))
    and NoteName.all.all(name => not @has(name) or is_heard(name, sounding))
}

pub data Difference { extra: List<NoteName>, missing: List<NoteName> }

pub fn Chord.difference(self, sounding: [Note]) -> Difference {
  claim every name: NoteName {
    result.extra.has(name) == (is_heard(name, sounding) and not @has(name))
  }

  claim every name: NoteName {
    result.missing.has(name) == (@has(name) and not is_heard(name, sounding))
  }

  // A player is never turned down without a reason, nor given one for a chord that's right.
  claim @matches(sounding) == (result.extra.is_empty() and result.missing.is_empty())

  extra = NoteName.all.filter(name => is_heard(name, sounding) and not @has(name))
  missing = @names().filter(name => not is_heard(name, sounding))

  // A list that isn't empty has a name that shows the chord is wrong.
  prove if extra.first() is some(name) { is_heard(name, sounding) and not @has(name) }
  prove if missing.first() is some(name) { @has(name) and not is_heard(name, sounding) }
  Difference { extra, missing }
}

// The chord that these notes make, if it's one that has a name here.
pub fn recognize(sounding: [Note]) -> Chord? {
  claim if result is some(named) {
    named.matches(sounding)
  } else {
    every other: Chord { not other.matches(sounding) }
  }

  for at, root in NoteName.all {
    invariant every other: Chord { Int(other.root) >= at or not other.matches(sounding) }

    for quality in Quality.all {
      chord = Chord { root, quality }
      if chord.matches(sounding) { return chord }
    }
  }

  none
}

pub proof fn order_makes_no_difference(chord: Chord, sounding: [Note], shuffled: [Note]) {
  require is_permutation(sounding, shuffled)
  claim chord.matches(sounding) == chord.matches(shuffled)
}

pub proof fn octaves_make_no_difference(chord: Chord, sounding: [Note], moved: [Note]) {
  require moved.size == sounding.size
  require every i in 0..moved.size { (moved[i] - sounding[i]) % 12 == 0 }
  claim chord.matches(sounding) == chord.matches(moved)
}

pub proof fn has_three_names(chord: Chord) {
  claim any a: NoteName {
    any b: NoteName {
      any c: NoteName {
        a != b and b != c and a != c and chord.has(a) and chord.has(b) and chord.has(c)
      }
    }
  }

  spec third = match chord.quality {
    :minor | :minor_seventh => 3
    :suspended => 5
    else => 4
  }

  prove every interval in [0, third, 7] {
    chord.has(NoteName.all[(Int(chord.root) + interval) % 12])
  }
}

pub proof fn silence_is_no_chord(chord: Chord) { claim not chord.matches([]) }
