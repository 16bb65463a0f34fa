// Records the evening song as a WAV file, with the same choir that sings it on the page.
import ../block { Block }
import ../serenade { Beat, beat_seconds }
import ./choir { Choir, channels }

const sample_rate = 24_000
const bytes_a_sample = 2
const frames_a_beat = (beat_seconds * F64(sample_rate)).round().to_int_clamped(1, sample_rate)

// The last chord gets this long to die away.
const silent_beats = 3

pub fn record(block: Block, beats: [Beat]) -> List<u8> {
  var choir = Choir(F64(sample_rate))
  var sound = List<u8>()
  for beat in beats {
    choir.hold(beat.lights.notes(block))
    if beat.struck is some(window) { choir.strike(block.notes[window]) }
    add_beat(edit sound, edit choir)
  }

  choir.hold([])
  for _ in 0..silent_beats { add_beat(edit sound, edit choir) }

  header(sound.size) + sound
}

fn add_beat(edit sound: List<u8>, edit choir: Choir) {
  var samples = List.filled(frames_a_beat * channels, F32(0.0))
  choir.fill(edit samples)
  for sample in samples {
    sound.put_le16(u16.wrap((F64(sample) * 32767.0).round().to_int_clamped(-32767, 32767)))
  }
}

fn header(sound_size: Int) -> List<u8> {
  var bytes = List<u8>()
  bytes.extend("RIFF")
  bytes.put_le32(u32(36 + sound_size))  // This is the size of all that follows.
  bytes.extend("WAVEfmt ")
  bytes.put_le32(16)  // This is the size of the next six fields.
  bytes.put_le16(1)   // The samples are plain integers.
  bytes.put_le16(channels)
  bytes.put_le32(sample_rate)
  bytes.put_le32(sample_rate * channels * bytes_a_sample)
  bytes.put_le16(channels * bytes_a_sample)
  bytes.put_le16(8 * bytes_a_sample)
  bytes.extend("data")
  bytes.put_le32(u32(sound_size))
  bytes
}
