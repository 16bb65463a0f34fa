import ./ear { strength }

const rate = 8000.0

// One channel of the next half second, where 0 is the left.
fn listen(edit choir: Choir, channel: Int = 0) -> List<F64> {
  var samples = List.filled(8000, F32(0.0))
  choir.fill(edit samples)
  List.filled_by(4000, i => F64(samples[i * channels + channel]))
}

// The notes from D3 to D5 that stand out once the chimes have died away. Overtones are too weak to.
fn notes_heard(edit choir: Choir, channel: Int = 0) -> List<Int> {
  for _ in 0..4 { _ = listen(edit choir) }

  sound = listen(edit choir, channel: channel)
  List
    .filled_by(25, i => 50 + i)
    .filter(note => strength(sound, rate, 440.0 * (F64(note - 69) / 12.0).exp2()) > 0.04)
}

fn peak(sound: [F64]) -> F64 { sound.map(sample => sample.abs()).max() else 0.0 }

test "the pitches in the sound are those of the notes that are held" (
  first: [Bool; 25],
  second: [Bool; 25],
) {
  var choir = Choir(rate)
  for chosen in [first, second] {
    notes: List<Note> =
      List.filled_by(25, i => 50 + i).filter(note => chosen[note - 50]).map(note => Note(note))
    some_of_them = notes[..min(notes.size, 6)]
    choir.hold(some_of_them)
    expect notes_heard(edit choir) == some_of_them.map(note => Int(note))
  }
}

test "both ears hear the chord" {
  var choir = Choir(rate)
  choir.hold([55, 64, 72])
  expect notes_heard(edit choir, channel: each(0, 1)) == [55, 64, 72]
}

test "a note chimes as it begins and when it's struck, and the others don't" {
  var choir = Choir(rate)
  choir.hold([57, 64])
  expect strength(listen(edit choir), rate, 220.0) > 0.12
  for _ in 0..4 { _ = listen(edit choir) }

  var unstruck = copy choir
  choir.strike(57)
  (chimed, plain) = (listen(edit choir), listen(edit unstruck))
  expect strength(chimed, rate, 220.0) > strength(plain, rate, 220.0) + 0.03
  expect strength(chimed, rate, 329.63).is_near(strength(plain, rate, 329.63), 0.003)
}

// The audio thread asks for 128 samples at a time, and the recording for a whole beat.
test "the sound is the same however it's cut into blocks" {
  var whole = Choir(rate)
  whole.hold([55, 64, 72])
  whole.knock()
  var cut = copy whole
  var at_once = List.filled(1024, F32(0.0)), in_blocks = List<F32>()
  whole.fill(edit at_once)
  var block = List.filled(256, F32(0.0))
  for _ in 0..4 {
    cut.fill(edit block)
    in_blocks.extend(block)
  }

  expect in_blocks == at_once
}

test "a note that's let go is silent within a second, even if it's struck" {
  var choir = Choir(rate)
  expect peak(listen(edit choir)) == 0.0
  choir.hold([60])
  expect peak(listen(edit choir)) > 0.1
  choir.hold([])
  for _ in 0..2 { _ = listen(edit choir) }

  choir.strike(60)
  expect peak(listen(edit choir)) == 0.0
}

test "a note that's common to two chords carries on as if nothing had happened" {
  var steady = Choir(rate), asked_again = Choir(rate)
  steady.hold([64])
  asked_again.hold([64])
  expect listen(edit steady) == listen(edit asked_again)
  asked_again.hold([64])
  expect listen(edit steady) == listen(edit asked_again)
}

// The wave of a note as low as D2 moves by at most 0.028 in a sample, so a larger jump is a click.
test "notes start and stop without a click" {
  var choir = Choir(rate)
  choir.hold([38])
  var sound = [0.0] + listen(edit choir)
  choir.strike(38)
  sound += listen(edit choir)
  choir.hold([])
  sound += listen(edit choir)
  expect every i in 1..sound.size { (sound[i] - sound[i - 1]).abs() < 0.03 }
}

test "the whole block at once doesn't clip" {
  var choir = Choir(rate)
  choir.hold([53, 55, 57, 59, 60, 62, 64, 65, 67, 69, 71, 72])
  choir.knock()
  expect peak(listen(edit choir)) < 1.0
}

test "a bounce is a short thud" {
  var choir = Choir(rate)
  choir.knock()
  sound = listen(edit choir, channel: each(0, 1))
  expect peak(sound[..400]) > 0.05 and peak(sound[2000..]) < 0.001
}
