import math { tau }
import ../block { Block }
import ../serenade { Beat }

// The amplitude at one pitch, by a Fourier sum over a Hann window.
pub fn strength(sound: [F64], rate: F64, hertz: F64) -> F64 {
  var real = 0.0, imaginary = 0.0
  for i, sample in sound {
    weighted = sample * (1.0 - (tau * F64(i) / F64(sound.size)).cos())
    real += weighted * (tau * hertz * F64(i) / rate).cos()
    imaginary += weighted * (tau * hertz * F64(i) / rate).sin()
  }

  2.0 * real.hypot(imaginary) / F64(sound.size)
}

// Part of a WAV file's left channel, with one sample in every six, which is 4,000 a second.
fn excerpt(file: [u8], from_ms: Int, to_ms: Int) -> List<F64> {
  List.filled_by(4 * (to_ms - from_ms), i => {
    bits = file.le16(44 + 4 * (24 * from_ms + 6 * i)) else panic("the file is too short")
    F64(i16.wrap(bits)) / 32768.0
  })
}

fn loudness(sound: [F64], note: Int) -> F64 {
  strength(sound, 4000.0, 440.0 * (F64(note - 69) / 12.0).exp2())
}

// On every beat, the notes from D3 to D5 that can be heard are the lit windows', and the struck one
// swells. A note an octave above a lit one is left out, since that one's overtone is there too.
pub fn expect_sings(file: [u8], block: Block, beats: [Beat]) {
  for i, beat in beats {
    start = 320 * i
    lit = beat.lights.list().map(window => Int(block.notes[window]))
    clear = List.filled_by(25, n => 50 + n).filter(note => not lit.has(note - 12))
    sound = excerpt(file, start + 120, start + 320)
    heard = clear.filter(note => loudness(sound, note) > 0.03)
    expect (i, heard) == (i, clear.filter(note => lit.has(note)))

    struck = Int(block.notes[beat.struck else continue])
    if i == 0 or not clear.has(struck) { continue }
    before = loudness(excerpt(file, start - 100, start), struck)

    // Striking a note that's still ringing adds 0.035, and its detuned copy can take away 0.02.
    expect loudness(excerpt(file, start, start + 100), struck) > before + 0.01
  }
}
