import test_tabs { becomes_true, css, wait }
import ./helpers/player { begin, finish_in_five_throws, save_audio }
import ./helpers/reading { is_humming, lit }

with test_tabs

test "the whole progression plays back by itself, and then the block goes dark" {
  set_time_limit(120s)
  tab = begin()
  finish_in_five_throws(tab)
  expect tab.texts(css("h2")) == ["Your evening song Lamplighting"]
  expect tab.is_visible("4 chord changes in 5 throws. It can be done in 4.")
    and lit(tab) == "G3 E4 C5"
  expect becomes_true(3s, () => tab.is_visible("Stop"))

  // A bar lasts 1.92 seconds, and this looks in the middle of each.
  wait(960ms)
  for chord in ["G3 E4 C5", "A3 E4 C5", "A3 F4 C5", "G3 F4 C5", "G3 E4 C5"] {
    expect lit(tab) == chord and is_humming(tab, chord)
    wait(1920ms)
  }

  expect becomes_true(14s, () => lit(tab) == "G3 C4 G4 E4 C5")
  wait(4s)
  expect tab.is_visible("Listen") and lit(tab) == "" and is_humming(tab, "")
}

test "the song can be started early, stopped, and heard again from the top" {
  set_time_limit(120s)
  tab = begin()
  finish_in_five_throws(tab)
  tab.click("Listen")
  wait(3s)
  expect lit(tab) == "A3 E4 C5"
  tab.click("Stop")
  wait(3s)
  expect lit(tab) == "" and is_humming(tab, "")
  tab.click("Listen")
  wait(1s)
  expect lit(tab) == "G3 E4 C5"
}

test "the song can be saved as a WAV file of the right length" {
  set_time_limit(120s)
  tab = begin()
  finish_in_five_throws(tab)
  file = save_audio(tab)
  expect tab.downloads().size == 1
  expect file.name == "Lamplighting.wav" and file.body.starts_with("RIFF")

  // There are 72 beats and 3 of silence, at 0.32 seconds and 96,000 bytes a second.
  expect file.body.size == 44 + 2_304_000
  expect file.body.le32(4) == 2_304_036 and file.body.le32(40) == 2_304_000
  expect file.body.le32(24) == 24_000 and file.body.le32(28) == 96_000
  expect file.body[44..1000].any(byte => byte != 0)
  expect file.body[file.body.size - 1000..].all(byte => byte == 0)
}
