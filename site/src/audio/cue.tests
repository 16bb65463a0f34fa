import ./choir { channels }

fn next_samples(edit choir: Choir) -> List<F32> {
  var samples = List.filled(400 * channels, F32(0.0))
  choir.fill(edit samples)
  samples
}

test "a note that goes dark fades, unless the sound is paused, when nothing is left of it or a thud" {
  is_paused = each(false, true)
  var choir = Choir(8000.0)
  lit = Cue { notes: [55] }
  expect follow(edit choir, Cue {}, lit) == [55]
  _ = next_samples(edit choir)
  expect follow(edit choir, lit, Cue { bounces: 1, is_paused }).is_empty()
  expect next_samples(edit choir).all(sample => sample == 0.0) == is_paused
}

test "pausing leaves a held note as it was" {
  var choir = Choir(8000.0)
  lit = Cue { notes: [55] }
  _ = follow(edit choir, Cue {}, lit)
  _ = next_samples(edit choir)
  var never_paused = copy choir
  _ = follow(edit choir, lit, Cue { ..lit, is_paused: true })
  expect next_samples(edit choir) == next_samples(edit never_paused)
}
