import ../block { WindowId }
import ../five
import ../helpers/known_throws { finish_by_easiest_routes }
import ../serenade { arrange }
import ../window_set { WindowSet }
import ./ear { expect_sings, strength }

// The left channel for a quarter of a second, from the middle of a bar.
fn excerpt(file: [u8], bar: Int) -> List<F64> {
  List.filled_by(6000, i => {
    bits = file.le16(44 + 4 * (bar * 46_080 + 23_040 + i)) else panic("the file is too short")
    F64(i16.wrap(bits)) / 32768.0
  })
}

test "the recording moves from G3 to A3 and back, as the song does" {
  file = record(five.all[0].block, arrange(finish_by_easiest_routes(five.all[0])))
  for bar, has_a in [false, true, true, false, false] {
    sound = excerpt(file, bar)
    expect (strength(sound, 24_000.0, 220.0) > 0.03) == has_a
    expect (strength(sound, 24_000.0, 196.0) > 0.03) == not has_a
  }
}

test "each beat of each song's recording has the lit windows' notes, and its chime" {
  set_time_limit(120s)
  song = each(five.all)
  beats = arrange(finish_by_easiest_routes(song))
  expect_sings(record(song.block, beats), song.block, beats)
}

// An ear can't tell such a note from the lower one's overtone, so this takes the lower one away.
test "a note that's an octave above a lit one is in the recording just when its window is lit" {
  block = each(five.all).block
  for lower, note in block.notes {
    upper = block.notes.find(note + 12) else continue
    (alone, doubled) = (held_for_a_bar(block, [lower]), held_for_a_bar(block, [lower, upper]))
    added = List.filled_by(alone.size, i => doubled[i] - alone[i])
    expect strength(added, 24_000.0, 440.0 * (F64(note + 12 - 69) / 12.0).exp2()) > 0.04
  }
}

fn held_for_a_bar(block: Block, windows: [WindowId]) -> List<F64> {
  beat = Beat { chord: 0, lights: WindowSet.of(windows), struck: none }
  excerpt(record(block, List.filled(6, beat)), 0)
}
