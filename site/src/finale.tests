import test_tabs { becomes_true, css, wait }
import ./helpers/known_throws { past_nothing }
import ./helpers/player {
  ask_for_a_hint, begin, finish_in_five_throws, follow_hints, save_audio, throw,
}
import ./helpers/reading { is_humming, lit }
import ./helpers/songs_dialog { choose, songbook }
import ./helpers/written_songs { open_with }

with test_tabs

test "the whole progression plays back by itself, and then the block goes dark" {
  set_time_limit(120s)
  tab = begin()
  finish_in_five_throws(tab)
  expect tab.texts(css("h2")) == ["Your evening song Lamplighting"]
  expect tab.is_visible("4 chord changes in 5 throws. It can be done in 4.")
    and lit(tab) == "G3 E4 C5"
  expect becomes_true(3s, () => tab.is_visible("Stop"))

  // A bar lasts 1.92 seconds, and this looks in the middle of each.
  wait(960ms)
  for chord in ["G3 E4 C5", "A3 E4 C5", "A3 F4 C5", "G3 F4 C5", "G3 E4 C5"] {
    expect lit(tab) == chord and is_humming(tab, chord)
    wait(1920ms)
  }

  expect becomes_true(14s, () => lit(tab) == "G3 C4 G4 E4 C5")
  wait(4s)
  expect tab.is_visible("Listen") and lit(tab) == "" and is_humming(tab, "")
}

test "the evening song can be started early, stopped, and heard again from the top" {
  set_time_limit(120s)
  tab = begin()
  finish_in_five_throws(tab)
  tab.click("Listen")
  wait(3s)
  expect lit(tab) == "A3 E4 C5"
  tab.click("Stop")
  wait(3s)
  expect lit(tab) == "" and is_humming(tab, "")
  tab.click("Listen")
  wait(1s)
  expect lit(tab) == "G3 E4 C5"
}

test "the evening song can be saved as a WAV file of the right length" {
  set_time_limit(120s)
  tab = begin()
  finish_in_five_throws(tab)
  file = save_audio(tab)
  expect tab.downloads().size == 1
  expect file.name == "Lamplighting.wav" and file.body.starts_with("RIFF")

  // There are 72 beats and 3 of silence, at 0.32 seconds and 96,000 bytes a second.
  expect file.body.size == 44 + 2_304_000
  expect file.body.le32(4) == 2_304_036 and file.body.le32(40) == 2_304_000
  expect file.body.le32(24) == 24_000 and file.body.le32(28) == 96_000
  expect file.body[44..1000].any(byte => byte != 0)
  expect file.body[file.body.size - 1000..].all(byte => byte == 0)
}

test "the page says what a song can be done in only if that's fewer" {
  set_time_limit(120s)
  tab = open_with([("Leap", "Cmaj7 F#maj7"), ("Step", "C Am")])
  choose(tab, "Leap")
  ask_for_a_hint(tab)
  expect tab.has_text(css(".advice"), "Take two throws.")
  tab.click("Hint")
  follow_hints(tab, 1)
  expect tab.is_visible("1 chord change in 2 throws.")

  choose(tab, "Step")
  throw(tab, past_nothing)
  follow_hints(tab, 1)
  expect tab.is_visible("1 chord change in 2 throws. It can be done in 1.")
  expect songbook(tab) == [
    "Leap, Best: 2 throws, Listen, Edit, Remove",
    "Step, Open now, Best: 2 throws, Listen, Edit, Remove",
  ]
}

test "what a song can be done in counts two throws for a chord that needs them" {
  set_time_limit(120s)
  tab = open_with([("Leap", "Cmaj7 F#maj7 F#")])
  choose(tab, "Leap")
  follow_hints(tab, 1)
  throw(tab, past_nothing)
  follow_hints(tab, 1)
  expect tab.is_visible("2 chord changes in 4 throws. It can be done in 3.")
}
