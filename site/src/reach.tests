import ./block { window_count }
import ./five
import ./layouts { layouts }
import ./routes { Puzzle }
import ./survey { survey }

fn every_lighting() -> List<WindowSet> {
  List.filled_by(1 << window_count, bits => WindowSet.matching(window => (bits >> window) & 1 == 1))
}

test "a chord's voicings are all the lightings that make it" {
  song = each(five.all)
  for chord in song.chords {
    expect voicings(song.block, chord)
      == every_lighting().filter(it => chord.matches(it.notes(song.block)))
  }
}

test "a song is in reach just when there's a hint from every voicing, with few shots or many" {
  set_time_limit(120s)
  song = five.all[0]
  all = survey(song.block)
  var verdicts = List<Bool>()
  for count in [0, 10, 20, 30, 40, 60, 80, all.size] {
    shots = all[..count]
    var has_hints = true
    for i in 0..song.changes() {
      for lights in voicings(song.block, song.chords[i]) {
        puzzle = Puzzle { block: song.block, lights, chord: song.chords[i + 1] }
        if puzzle.find_route(shots, 2) is none { has_hints = false }
      }
    }

    passes = Set.of(shots.map(shot => shot.passed))
    expect is_always_in_reach(song.block, song.chords, passes) == has_hints
    verdicts.push(has_hints)
  }

  expect verdicts.has(true) and verdicts.has(false)
}

test "a chord that the block hasn't the notes for is out of reach" {
  chords = five.all[0].chords + [Chord { root: :d, quality: :major }]
  expect not is_always_in_reach(five.all[0].block, chords, layouts[0].easy_passes())
}
