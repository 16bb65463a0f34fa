// What the page tells the choir, and what the choir does about it.
import ../notes { Note }
import ./choir { Choir }

// All that the choir needs to know. A new bounce is a thud, and a new beat strikes its note.
pub data Cue {
  notes: List<Note> = [],
  bounces: Int = 0,
  beat: Int? = none,
  struck: Note? = none,
  is_paused: Bool = false,
}

// Brings the choir from the last cue to the next, and returns the notes that it's then holding.
pub fn follow(edit choir: Choir, last: Cue, next: Cue) -> List<Note> {
  claim every note: Note { choir.holds(note) == next.notes.has(note) }
  claim every note: Note { result.has(note) == choir.holds(note) }
  claim (Choir.knock called) == (next.bounces > last.bounces)
  claim (Choir.strike called) == (next.beat != last.beat and next.struck is not none)
  claim (Choir.hush called) == next.is_paused
  claim if next.is_paused { choir.is_hushed() }

  // Only a note that's held already can chime.
  claim before Choir.strike(singers, note) {
    next.struck == note and singers.holds(note) == next.notes.has(note)
  }

  choir.hold(next.notes)
  if next.beat != last.beat and next.struck is some(note) { choir.strike(note) }
  if next.bounces > last.bounces { choir.knock() }

  // Time stands still for a paused choir, so nothing would die away until the sound came back.
  if next.is_paused { choir.hush() }
  choir.held_notes()
}
