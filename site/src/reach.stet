// What can be done in a whole song, given the sets of windows that one throw can pass.
import ./block { Block }
import ./chords { Chord }
import ./notes { name_of }
import ./window_set { WindowSet }

// Every way of lighting the block that makes this chord.
pub fn voicings(block: Block, chord: Chord) -> List<WindowSet> {
  claim every lights: WindowSet { result.has(lights) == chord.matches(lights.notes(block)) }

  fitting = WindowSet.matching(window => chord.has(name_of(block.notes[window])))
  fitting.subsets().filter(lights => chord.matches(lights.notes(block)))
}

pub spec fn has_two_throws_from_any_voicing(
  block: Block,
  last: Chord,
  next: Chord,
  passes: Set<WindowSet>,
) -> Bool {
  every lights: WindowSet {
    if last.matches(lights.notes(block)) { has_two_throws(block, lights, next, passes) }
  }
}

spec fn has_two_throws(
  block: Block,
  lights: WindowSet,
  next: Chord,
  passes: Set<WindowSet>,
) -> Bool {
  any first in passes {
    next.matches(lights.toggled_by(first).notes(block)) or any second in passes {
      next.matches(lights.toggled_by(first).toggled_by(second).notes(block))
    }
  }
}

// Whether each chord is within two throws of every voicing of the one before.
pub fn is_always_in_reach(block: Block, chords: [Chord], passes: Set<WindowSet>) -> Bool {
  claim if result {
    every i in 1..chords.size {
      has_two_throws_from_any_voicing(block, chords[i - 1], chords[i], passes)
    }
  }

  for i in 1..chords.size {
    if not is_in_reach(block, chords[i - 1], chords[i], passes) { return false }
  }

  true
}

fn is_in_reach(block: Block, last: Chord, next: Chord, passes: Set<WindowSet>) -> Bool {
  claim if result { has_two_throws_from_any_voicing(block, last, next, passes) }

  goals = voicings(block, next)
  starts = voicings(block, last)
  for at, from in starts {
    invariant every i in 0..at { has_two_throws(block, starts[i], next, passes) }

    goal = goals.first_where(goal => is_within_two(from, goal, passes)) else return false
    prove goals.has(goal) and next.matches(goal.notes(block))
  }

  true
}

fn is_within_two(from: WindowSet, goal: WindowSet, passes: Set<WindowSet>) -> Bool {
  claim if result {
    any first in passes {
      from.toggled_by(first) == goal
        or any second in passes { from.toggled_by(first).toggled_by(second) == goal }
    }
  }

  change = from.toggled_by(goal)
  passes.has(change) or passes.any(first => passes.has(change.toggled_by(first)))
}
