import ../known_throws { finish_by_easiest_routes }
import ../serenade { arrange }
import ../songs { songs }
import ./ear { expect_sings, strength }

// The left channel for a quarter of a second, from the middle of a bar.
fn excerpt(file: [u8], bar: Int) -> List<F64> {
  List.filled_by(6000, i => {
    bits = file.le16(44 + 4 * (bar * 46_080 + 23_040 + i)) else panic("the file is too short")
    F64(i16.wrap(bits)) / 32768.0
  })
}

test "the recording moves from G3 to A3 and back, as the song does" {
  file = record(songs[0].block, arrange(finish_by_easiest_routes(songs[0])))
  for bar, has_a in [false, true, true, false, false] {
    sound = excerpt(file, bar)
    expect (strength(sound, 24_000.0, 220.0) > 0.03) == has_a
    expect (strength(sound, 24_000.0, 196.0) > 0.03) == not has_a
  }
}

test "each beat of each song's recording has the lit windows' notes, and its chime" {
  set_time_limit(120s)
  song = each(songs)
  beats = arrange(finish_by_easiest_routes(song))
  expect_sings(record(song.block, beats), song.block, beats)
}
