import ./five
import ./helpers/known_throws {
  past_a, past_a_and_g, past_d, past_e_and_f, past_g, play_easiest_routes, throw_and_land,
}

// The first song's chords, as they're written when Am takes two throws.
const c_first = `{"windows":[2,8,9],"throws":0}`
const a_minor = `{"windows":[1,8,9],"throws":2}`
const f_major = `{"windows":[1,7,9],"throws":1}`
const c_suspended = `{"windows":[2,7,9],"throws":1}`
const c_last = `{"windows":[2,8,9],"throws":1}`

fn kept(chords: [Str]) -> Text { `{"reached":[` + chords.join(",") + "]}" }

test "the chords are kept with their windows and throws, but a miss or a ball in the air isn't" {
  var game = Game(five.all[0])
  for aim in [past_g, past_a, past_e_and_f, past_d] { _ = throw_and_land(edit game, aim) }

  game.throw(past_a_and_g)
  game.fly(100)
  expect write(game) == kept([c_first, a_minor, f_major])

  place = try read_place(five.all[0], write(game))
  expect place.lights().list() == [1, 7, 9] and place.throws_left() == 2
  expect place.total_throws() == 3 and place.wanted()?.symbol(place.song.spelling) == "Csus4"
}

test "a place is short of the end, an evening song is whole, and the opening alone is neither" {
  chords = [c_first, a_minor, f_major, c_suspended, c_last, c_last]
  count = each(0..=6)
  text = kept(chords[..count])
  expect (read_place(five.all[0], text) is not none) == (count is 2..=4)
  expect (read_evening_song(five.all[0], text) is not none) == (count == 5)
}

test "one chord that couldn't have been played spoils a place or an evening song" {
  (position, wrong) = each(
    (0, `{"windows":[2,3,8],"throws":0}`),  // This is C major, but not as the song opens.
    (0, c_last),
    (1, c_last),
    (1, f_major),
    (1, `{"windows":[1,8,9],"throws":0}`),
    (1, `{"windows":[1,8,9],"throws":3}`),
    (1, `{"windows":[1,8,9],"throws":-1}`),
    (1, `{"windows":[1,8,9]}`),
    (2, `{"windows":[1,7],"throws":1}`),
    (2, `{"windows":[1,4,7,9],"throws":1}`),
    (3, `{"windows":[2,7,9,12],"throws":1}`),
    (3, `{"windows":[],"throws":1}`),
    (3, "null"),
  )
  var chords: List<Str> = [c_first, a_minor, f_major, c_suspended, c_last]
  chords[position] = wrong
  expect read_place(five.all[0], kept(chords[..4])) is none
  expect read_evening_song(five.all[0], kept(chords)) is none
}

test "text that can't be read is neither a place nor an evening song" {
  text = each("", "[oops", "null", "\{}", `{"reached":7}`, "[".repeat(100_000))
  expect read_place(five.all[0], text) is none and read_evening_song(five.all[0], text) is none
}

test "a song that's left at every chord ends as if it never was, and is no other song's" {
  set_time_limit(120s)
  song = each(five.all)
  (never_left, aims) = play_easiest_routes(song)
  var game = Game(song)
  for aim in aims {
    _ = throw_and_land(edit game, aim)
    if game.throws > 0 or game.is_finished() { continue }
    expect five.all.count(other => read_place(other, write(game)) is not none) == 1
    game = try read_place(song, write(game))
  }

  expect game == never_left and read_evening_song(song, write(game)) == never_left
}
