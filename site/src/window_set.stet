// A set of windows, such as those that are lit, or those that a throw passes.
import ./block { Block, WindowId, window_count }
import ./chords { Chord }
import ./notes { Note, NoteName, name_of }

pub type WindowSet { members: [Bool; window_count] }

pub fn WindowSet.empty() -> WindowSet { WindowSet { members: [false; window_count] } }

pub fn WindowSet.matching(belongs: pure fn(WindowId) -> Bool) -> WindowSet {
  claim every window: WindowId { result.has(window) == belongs(window) }

  var members = [false; window_count]
  for window in 0..window_count { members[window] = belongs(window) }

  WindowSet { members }
}

pub fn WindowSet.of(windows: [WindowId]) -> WindowSet {
  WindowSet.matching(window => windows.has(window))
}

pub fn WindowSet.has(self, window: WindowId) -> Bool { @members[window] }

pub fn WindowSet.list(self) -> List<WindowId> {
  claim every window: WindowId { result.has(window) == @has(window) }

  var windows = List<WindowId>()
  for window in 0..window_count {
    if @has(window) { windows.push(window) }
  }

  windows
}

// Each window that's passed goes dark if it was lit, and lights up if it was dark.
pub fn WindowSet.toggled_by(self, passed: WindowSet) -> WindowSet {
  claim every window: WindowId { result.has(window) == (@has(window) != passed.has(window)) }

  WindowSet.matching(window => @has(window) != passed.has(window))
}

pub fn WindowSet.subsets(self) -> List<WindowSet> {
  claim every part: WindowSet {
    if part.is_within(self, window_count) { result.has(part) }
  }

  var found: List<WindowSet> = [WindowSet.empty()]
  for window in 0..window_count {
    invariant every part: WindowSet {
      if part.is_within(self, window) { found.has(part) }
    }

    if not @has(window) { continue }
    alone = WindowSet.of([window])

    // A set that has this window is one that's been found, with the window added.
    prove every part: WindowSet {
      if part.is_within(self, window + 1) and part.has(window) {
        found.has(part.toggled_by(alone)) and part.toggled_by(alone).toggled_by(alone) == part
      }
    }

    found += found.map(part => part.toggled_by(alone))
  }

  found
}

// Whether all of these windows are in `whole`, and numbered below `end`.
pub spec fn WindowSet.is_within(self, whole: WindowSet, end: Int) -> Bool {
  every window: WindowId {
    if @has(window) { whole.has(window) and window < end }
  }
}

// The notes that sound when these windows are lit: theirs, and no others.
pub fn WindowSet.notes(self, block: Block) -> List<Note> {
  claim every window: WindowId {
    if @has(window) { result.has(block.notes[window]) }
  }

  claim every note in result {
    any window: WindowId { @has(window) and block.notes[window] == note }
  }

  @list().map(window => block.notes[window])
}

// The windows make a chord when every lit one belongs to it, and each of its names is lit
// somewhere.
pub proof fn judged_by_windows(chord: Chord, lit: WindowSet, block: Block) {
  spec has_no_extra = every window: WindowId {
    if lit.has(window) { chord.has(name_of(block.notes[window])) }
  }

  spec has_none_missing = every name: NoteName {
    if chord.has(name) {
      any window: WindowId { lit.has(window) and name_of(block.notes[window]) == name }
    }
  }

  claim chord.matches(lit.notes(block)) == (has_no_extra and has_none_missing)
}

expect WindowSet.of([1, 4, 7]).toggled_by(WindowSet.of([4, 11])).list() == [1, 7, 11]
