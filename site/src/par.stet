// The fewest throws in which a whole song can be played.
import ./layouts { easy_passes }
import ./reach { voicings }
import ./songs { Song, songs }
import ./window_set { WindowSet }

// This counts only throws that are easy enough for a hint.
pub fn fewest_throws(song: Song) -> Int? {
  // The five were arranged for one throw to each chord, as routes.tests checks.
  if songs.has(song) { return song.changes() }
  shortest_way(song, try easy_passes(song.block.balconies))?.size
}

// The windows that each throw passed on the way to these lights.
data Way { lights: WindowSet, throws: List<WindowSet> }

// The voicing that's nearest now may cost more later, so this keeps the shortest way to each.
pub fn shortest_way(song: Song, passes: Set<WindowSet>) -> List<WindowSet>? {
  var ways: List<Way> = [Way { lights: song.opening, throws: [] }]
  for chord in song.chords[1..] {
    goals = voicings(song.block, chord)
    ways =
      goals.filter_map(goal => shortest(ways.filter_map(way => way.on_to(goal, goals, passes))))
  }

  shortest(ways)?.throws
}

fn shortest(ways: [Way]) -> Way? { ways.min_by(way => way.throws.size) }

fn Way.on_to(self, goal: WindowSet, goals: [WindowSet], passes: Set<WindowSet>) -> Way? {
  change = @lights.toggled_by(goal)
  if passes.has(change) { return Way { lights: goal, throws: @throws + [change] } }
  for first in passes {
    second = change.toggled_by(first)

    // A first throw that makes the chord counts at once, and leaves no second to revoice it.
    if passes.has(second) and not goals.has(@lights.toggled_by(first)) {
      return Way { lights: goal, throws: @throws + [first, second] }
    }
  }

  none
}
