import ./five
import ./helpers/known_throws { finish_by_easiest_routes }
import ./notes { full_name, usual }

test "the evening song has each chord in order, twice, and only lit windows chime" {
  game = finish_by_easiest_routes(each(five.all))
  beats = arrange(game)
  count = game.song.chords.size
  expect beats.size == (2 * count + 2) * 6
  for i, beat in beats {
    bar = i / 6
    expect beat.chord == (if bar < 2 * count { bar % count } else { count - 1 })
    expect game.song.chords[beat.chord].matches(beat.lights.notes(game.song.block))
    expect if bar < count { beat.lights == game.reached[bar].lights }
    expect if beat.struck is some(window) { beat.lights.has(window) }
  }
}

test "the first song's opening chord is rippled, given a tune, and swelled" {
  block = five.all[0].block
  beats = arrange(Game(five.all[0]))
  chimes =
    beats.filter_map(beat => beat.struck).map(window => full_name(block.notes[window], usual))
  expect chimes[..6].join(" ") == "G3 E4 C5 G3 C5 E4"
  expect chimes[6..12].join(" ") == "C5 G3 G4 E4 G3 G4"
  expect chimes[12..].join(" ") == "G3 C4 E4 G4 C5"
}
