// What can be done in a whole song, given the sets of windows that one throw can pass.
import ./block { Block, window_count }
import ./chords { Chord }
import ./notes { name_of }
import ./window_set { WindowSet }

// Every way of lighting the block that makes this chord.
pub fn voicings(block: Block, chord: Chord) -> List<WindowSet> {
  var choices: List<WindowSet> = [WindowSet.empty()]
  for window in 0..window_count {
    if not chord.has(name_of(block.notes[window])) { continue }
    alone = WindowSet.of([window])
    choices += choices.map(lights => lights.toggled_by(alone))
  }

  choices.filter(lights => chord.matches(lights.notes(block)))
}

// Whether each chord is within two throws of every voicing of the one before.
pub fn is_always_in_reach(block: Block, chords: [Chord], passes: Set<WindowSet>) -> Bool {
  for i in 1..chords.size {
    if not is_in_reach(block, chords[i - 1], chords[i], passes) { return false }
  }

  true
}

fn is_in_reach(block: Block, last: Chord, next: Chord, passes: Set<WindowSet>) -> Bool {
  goals = voicings(block, next)
  voicings(block, last).all(from => goals.any(goal => is_within_two(from, goal, passes)))
}

fn is_within_two(from: WindowSet, goal: WindowSet, passes: Set<WindowSet>) -> Bool {
  change = from.toggled_by(goal)
  passes.has(change) or passes.any(first => passes.has(change.toggled_by(first)))
}
