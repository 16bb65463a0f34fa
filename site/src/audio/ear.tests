import math { tau }

// The amplitude at one pitch, by a Fourier sum over a Hann window.
pub fn strength(sound: [F64], rate: F64, hertz: F64) -> F64 {
  var real = 0.0, imaginary = 0.0
  for i, sample in sound {
    weighted = sample * (1.0 - (tau * F64(i) / F64(sound.size)).cos())
    real += weighted * (tau * hertz * F64(i) / rate).cos()
    imaginary += weighted * (tau * hertz * F64(i) / rate).sin()
  }

  2.0 * real.hypot(imaginary) / F64(sound.size)
}
