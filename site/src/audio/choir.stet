// The synthesizer. It's plain arithmetic, so it can be tested without a browser or an ear.
import math { tau }
import ../notes { Note, frequency }

pub const channels = 2

const note_count = 128
const wave_size = 8192
const volume = 0.07
const inaudible = 0.0005

// The loudness of each harmonic. A note hums for as long as it's held, and chimes when it's struck.
const hum_harmonics = [1.0, 0.3, 0.1, 0.04]
const chime_harmonics = [1.3, 0.5, 0.0, 0.35, 0.0, 0.0, 0.0, 0.06]

// Each ear also gets a quieter copy of the hum that's a hair out of tune, which warms it.
const detuning = 0.0022
const warmth = 0.35

data Voice {
  is_held: Bool = false,
  level: F64 = 0.0,
  chime: F64 = 0.0,
  chime_due: F64 = 0.0,
  phase: F64 = 0.0,
  left_phase: F64 = 0.0,
  right_phase: F64 = 0.0,
}

// A bounce is a thud of noise. It has no pitch, so it's no note.
data Thud { level: F64 = 0.0, muffled: F64 = 0.0, noise: u32 = 1 }

pub type Choir {
  sample_rate: F64,
  hum_wave: List<F64>,
  chime_wave: List<F64>,
  voices: [Voice; note_count],
  thud: Thud,
}

pub fn Choir.new(sample_rate: F64) -> Choir {
  claim every note: Note { not result.holds(note) }

  Choir {
    sample_rate,
    hum_wave: one_cycle(hum_harmonics),
    chime_wave: one_cycle(chime_harmonics),
    voices: [Voice {}; note_count],
    thud: Thud {},
  }
}

pub fn Choir.holds(self, note: Note) -> Bool { @voices[note].is_held }

// The notes that are held, each once, from the lowest.
pub fn Choir.held_notes(self) -> List<Note> {
  claim every note: Note { result.has(note) == @holds(note) }
  claim every i in 1..result.size { result[i - 1] < result[i] }

  var notes = List<Note>()
  for note in 0..note_count {
    if @holds(note) { notes.push(note) }
  }

  notes
}

// Sings these notes and no others. One that was held already goes on without a break.
pub fn Choir.hold(edit self, notes: [Note]) {
  claim every note: Note { @holds(note) == notes.has(note) }

  for note, edit voice in @voices {
    if notes.has(note) and not voice.is_held { voice.chime_due = 1.0 }
    voice.is_held = notes.has(note)
  }
}

// Chimes a note again. That's only heard if it's held.
pub fn Choir.strike(edit self, note: Note) {
  claim every other: Note { @holds(other) == old @holds(other) }

  if @holds(note) { @voices[note].chime_due = 1.0 }
}

pub fn Choir.knock(edit self) {
  claim every note: Note { @holds(note) == old @holds(note) }

  @thud.level = 1.0
}

// Cuts short whatever is dying away, so that only the held notes are left.
pub fn Choir.hush(edit self) {
  claim @is_hushed()
  claim every note: Note { @holds(note) == old @holds(note) }

  @thud.level = 0.0
  for edit voice in @voices {
    if not voice.is_held { voice.level = 0.0 }
  }
}

pub spec fn Choir.is_hushed(self) -> Bool {
  @thud.level == 0.0 and every note: Note { @holds(note) or @voices[note].level == 0.0 }
}

// Makes the next samples, with the left and right channels taking turns.
pub fn Choir.fill(edit self, edit samples: [F32]) {
  claim every note: Note { @holds(note) == old @holds(note) }

  samples.fill(0.0)
  for note, edit voice in @voices {
    if voice.is_held or voice.level > inaudible {
      voice.add_to(edit samples, frequency(note), @sample_rate, @hum_wave, @chime_wave)
    }
  }

  if @thud.level > inaudible { @thud.add_to(edit samples, @sample_rate) }

  // This leaves a chord as it is, and rounds off the peaks when most of the block is lit.
  for edit sample in samples { sample = F32(F64(sample).tanh()) }
}

fn Voice.add_to(edit self, edit samples: [F32], pitch: F64, rate: F64, hum: [F64], chime: [F64]) {
  step = pitch / rate
  goal = if @is_held { 1.0 } else { 0.0 }
  swell = share_per_sample(if @is_held { 0.008 } else { 0.09 }, rate)
  onset = share_per_sample(0.003, rate)
  decay = share_per_sample(0.4, rate)
  for at in 0..samples.size - 1 by channels {
    @level += (goal - @level) * swell
    @chime += (@chime_due - @chime) * onset
    @chime_due -= @chime_due * decay
    @phase = wrapped(@phase + step)
    @left_phase = wrapped(@left_phase + step * (1.0 - detuning))
    @right_phase = wrapped(@right_phase + step * (1.0 + detuning))

    center = wave_at(hum, @phase) + @chime * wave_at(chime, @phase)
    samples[at] += F32(volume * @level * (center + warmth * wave_at(hum, @left_phase)))
    samples[at + 1] += F32(volume * @level * (center + warmth * wave_at(hum, @right_phase)))
  }
}

fn Thud.add_to(edit self, edit samples: [F32], rate: F64) {
  decay = share_per_sample(0.025, rate)
  muffling = share_per_sample(0.0005, rate)
  for at in 0..samples.size - 1 by channels {
    @noise = @noise *% 1_664_525 +% 1_013_904_223
    @muffled += (F64(@noise) / F64(u32.max_value()) * 2.0 - 1.0 - @muffled) * muffling
    @level -= @level * decay
    samples[at] += F32(@muffled * @level)
    samples[at + 1] += F32(@muffled * @level)
  }
}

// How much of the way to its goal a value moves in each sample, to get most of the way in this
// time.
fn share_per_sample(seconds: F64, rate: F64) -> F64 { 1.0 - (-1.0 / (seconds * rate)).exp() }

fn wrapped(phase: F64) -> F64 { phase - phase.floor() }

fn wave_at(wave: [F64], phase: F64) -> F64 {
  wave[(phase * F64(wave_size)).to_int_clamped(0, wave_size - 1)]
}

fn one_cycle(harmonics: [F64]) -> List<F64> {
  List.filled_by(wave_size, at => {
    var height = 0.0
    for i, loudness in harmonics {
      height += loudness * (tau * F64((i + 1) * at) / F64(wave_size)).sin()
    }

    height
  })
}
