import random
import ./builder { build }
import ./chart { Chart }
import ./five
import ./game { Game }
import ./helpers/known_throws { throw_and_land }
import ./survey { Shot, survey }

// A plain search through all that a player could do, one throw at a time. A state has the position
// of the chord that's asked for, the lights, and whether a throw at that chord has missed.
fn fewest_by_trying_all(song: Song, shots: [Shot]) -> Int? {
  var states = Set.of([(1, song.opening, false)])
  for throws in 1..=2 * song.changes() {
    var next = Set<(Int, WindowSet, Bool)>()
    for (wanted, before, has_missed) in states {
      for shot in shots {
        lights = before.toggled_by(shot.passed)
        if song.chords[wanted].matches(lights.notes(song.block)) {
          if wanted == song.changes() { return throws }
          _ = next.add((wanted + 1, lights, false))
        } else if not has_missed {
          _ = next.add((wanted, lights, true))
        }
      }
    }

    states = next
  }

  none
}

// Checks that no way is shorter, and then throws this one in a real game.
fn expect_shortest(song: Song, shots: [Shot]) -> Int? {
  way = shortest_way(song, Set.of(shots.map(shot => shot.passed)))
  expect way.map(legs => count_throws(legs)) == fewest_by_trying_all(song, shots)
  throws = (way else return none).flat_map(leg => leg.throws)
  var game = Game(song)
  for passed in throws {
    shot = shots.first_where(shot => shot.passed == passed) else panic("no shot passes those")
    _ = throw_and_land(edit game, shot.aim)
  }

  expect game.is_finished() and game.total_throws() == throws.size
  throws.size
}

test "the shortest way can be thrown and can't be beaten, whichever shots there are" {
  set_time_limit(120s)
  song = each(five.all)
  shots = survey(song.block)
  expect expect_shortest(song, shots) == fewest_throws(song)
  var rng = random.new(1)
  for count in 0..80 by 4 { _ = expect_shortest(song, rng.sample(shots, count)) }
}

test "a built song can be done in the throws that are given for it, and in no fewer" {
  set_time_limit(120s)
  chords = each("C G Am F", "Cmaj7 F#maj7", "F F7 F Fmaj7 B7", "Bm F#7 A E G D Em F#7")
  song = try build("A song", Chart.read(chords))
  expect expect_shortest(song, survey(song.block)) == try fewest_throws(song)
}

test "a throw that makes the chord can't be the first of two" {
  song = Song {
    ..five.all[0],
    opening: WindowSet.of([1, 8, 9]),
    chords: Chart.read("Am Am7 F").chords,
  }

  // The last two passes make F if both Gs are lit, but lighting either G makes Am7 at once.
  var passes =
    Set.of([WindowSet.of([2]), WindowSet.of([6]), WindowSet.of([2, 4, 6]), WindowSet.of([4, 7, 8])])
  expect shortest_way(song, passes) is none
  _ = passes.add(WindowSet.of([2, 6]))
  expect shortest_way(song, passes).map(way => count_throws(way)) == 3
}
