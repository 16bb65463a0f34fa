import ./block { window_count }
import ./five
import ./game { Game }
import ./helpers/known_throws { throw_and_land }
import ./songs { Song }
import ./survey { survey }

// Every way of lighting the block that makes this chord.
fn voicings(block: Block, chord: Chord) -> List<WindowSet> {
  List
    .filled_by(1 << window_count, bits => WindowSet.matching(window => (bits >> window) & 1 == 1))
    .filter(lights => chord.matches(lights.notes(block)))
}

fn shots_of(route: Route) -> List<Shot> {
  match route {
    :one(shot) => [shot]
    :two(first, second) => [first, second]
  }
}

test "every chord can be reached in two throws, however the one before it was voiced" {
  song = each(five.all)
  shots = survey(song.block)
  for i in 0..song.changes() {
    starts = voicings(song.block, song.chords[i])
    expect not starts.is_empty()
    for lights in starts {
      puzzle = Puzzle { block: song.block, lights, chord: song.chords[i + 1] }
      route = try puzzle.find_route(shots, 2)

      // The route is thrown in a real game, whose song is just this one change.
      var game = Game(Song { ..song, opening: lights, chords: song.chords[i..i + 2] })
      for shot in shots_of(route) { _ = throw_and_land(edit game, shot.aim) }

      expect game.is_finished()
    }
  }
}

fn can_finish_in_single_throws(game: Game, shots: [Shot]) -> Bool {
  chord = game.wanted() else return true
  puzzle = Puzzle { block: game.song.block, lights: game.lights(), chord }
  shots.filter(shot => puzzle.after(shot).is_solved()).any(shot => {
    var next = copy game
    throw_and_land(edit next, shot.aim) and can_finish_in_single_throws(next, shots)
  })
}

test "every song can be played with one throw to each chord" {
  song = each(five.all)
  expect can_finish_in_single_throws(Game(song), survey(song.block))
}

test "every window can be toggled by itself" {
  shots = survey(each(five.all).block)
  for window in 0..window_count { expect shots.any(shot => shot.passed.list() == [window]) }
}

test "with one throw left, a chord that needs two has no route" {
  song = five.all[0]
  shots = survey(song.block)
  puzzle = Puzzle {
    block: song.block,
    lights: WindowSet.of([0, 2, 4, 8, 9, 10]),
    chord: song.chords[1],
  }

  expect puzzle.find_route(shots, 2) is some(:two(_, _))
  expect puzzle.find_route(shots, 1) is none
}
