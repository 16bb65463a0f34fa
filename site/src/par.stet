// The fewest throws in which a whole song can be played.
import ./five
import ./layouts { easy_passes }
import ./reach { voicings }
import ./songs { Song }
import ./window_set { WindowSet }

// This counts only throws that are easy enough for a hint.
pub fn fewest_throws(song: Song) -> Int? {
  // The five were arranged for one throw to each chord, as routes.tests checks.
  if five.has(song) { return song.changes() }
  count_throws(try shortest_way(song, try easy_passes(song.block.balconies)))
}

// The throws at one chord, as the windows that each passes, and the lights that they leave.
pub data Leg { throws: List<WindowSet>, lights: WindowSet }

// A way has a leg for each chord. The first is the opening, which takes no throws.
spec fn is_way(way: [Leg], song: Song, passes: Set<WindowSet>) -> Bool {
  1 <= way.size <= song.chords.size
    and way[0].lights == song.opening
    and way[0].throws.is_empty()
    and every i in 1..way.size {
      way[i].leads_from(way[i - 1].lights, voicings(song.block, song.chords[i]), passes)
    }
}

// The last of one or two throws makes one of the goals, and an earlier one doesn't.
spec fn Leg.leads_from(self, start: WindowSet, goals: [WindowSet], passes: Set<WindowSet>) -> Bool {
  goals.has(@lights) and match @throws {
    [only] => passes.has(only) and start.toggled_by(only) == @lights
    [first, second] => passes.has(first)
      and passes.has(second)
      and not goals.has(start.toggled_by(first))
      and start.toggled_by(first).toggled_by(second) == @lights
    else => false
  }
}

// The voicing that's nearest now may cost more later, so this keeps the shortest way to each.
pub fn shortest_way(song: Song, passes: Set<WindowSet>) -> List<Leg>? {
  claim if result is some(whole) {
    whole.size == song.chords.size and is_way(whole, song, passes)
  }

  var ways: List<List<Leg>> = [[Leg { throws: [], lights: song.opening }]]
  for i in 1..song.chords.size {
    invariant every way in ways { way.size == i and is_way(way, song, passes) }

    goals = voicings(song.block, song.chords[i])
    var onward = List<List<Leg>>()
    for goal in goals {
      var best: List<Leg>? = none
      for way in ways {
        invariant if best is some(choice) { choice.size == i + 1 and is_way(choice, song, passes) }

        // Looking for a pair of throws is slow, so that's only done if it would beat the best.
        most = if best is some(rival) { count_throws(rival) - count_throws(way) - 1 } else { 2 }
        best = way + [find_leg(way[i - 1].lights, goal, goals, passes, most) else continue]
      }

      onward.push(best else continue)
    }

    ways = onward
  }

  ways.min_by(way => count_throws(way))
}

fn count_throws(way: [Leg]) -> Int { way.sum(leg => leg.throws.size) }

fn find_leg(
  start: WindowSet,
  goal: WindowSet,
  goals: [WindowSet],
  passes: Set<WindowSet>,
  most_throws: Int,
) -> Leg? {
  claim if result is some(leg) and goals.has(goal) { leg.leads_from(start, goals, passes) }

  if most_throws < 1 { return none }
  change = start.toggled_by(goal)
  if passes.has(change) { return Leg { throws: [change], lights: goal } }
  if most_throws < 2 { return none }
  for first in passes {
    second = change.toggled_by(first)

    // A first throw that makes the chord counts at once, and leaves no second to revoice it.
    if passes.has(second) and not goals.has(start.toggled_by(first)) {
      return Leg { throws: [first, second], lights: goal }
    }
  }

  none
}
