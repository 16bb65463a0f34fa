// Keeping a finished song, and listening to it later.
import test_tabs { becomes_true, css, open_blank_tab, wait }
import ./helpers/known_throws {
  at_a_minor, past_a, past_a_and_g, past_d, past_e_and_f, past_g, to_b_minor,
}
import ./helpers/player {
  begin, finish_in_five_throws, finish_perfectly, let_fly, save_audio, throw, throw_each,
}
import ./helpers/reading { all_stored, expect_sounding, is_flying, lit, starred }
import ./helpers/songs_dialog { choose, listen, songbook }

with test_tabs

test "an evening song outlasts a reload, and plays and saves as it did at the finish" {
  set_time_limit(120s)
  tab = begin()
  finish_in_five_throws(tab)
  audio = save_audio(tab)
  tab.click("Next song")
  tab.reload()
  expect tab.is_visible("Light the first chord")
  expect songbook(tab) == ["Lamplighting, Best: 5 throws, Listen", "Washing Line, Open now"]

  listen(tab, "Lamplighting")
  expect tab.texts(css("h2")) == ["Your evening song Lamplighting"]
  expect tab.is_visible("4 chord changes in 5 throws. It can be done in 4.")
  expect starred(tab) == ["F", "Csus4", "C"]

  // A bar lasts 1.92 seconds, and this looks in the middle of each.
  wait(960ms)
  for chord in ["G3 E4 C5", "A3 E4 C5", "A3 F4 C5", "G3 F4 C5", "G3 E4 C5"] {
    expect_sounding(tab, chord)
    wait(1920ms)
  }

  expect save_audio(tab) == audio
}

test "only finishing again replaces an evening song, and a worse score does too" {
  set_time_limit(120s)
  tab = begin()
  finish_perfectly(tab)
  choose(tab, "Lamplighting")
  expect lit(tab) == "G3 E4 C5"
  throw_each(tab, [past_g, past_a])
  expect songbook(tab) == ["Lamplighting, Open now, ★ Perfect, At chord 3 of 5, Start over, Listen"]

  before = all_stored(tab)
  listen(tab, "Lamplighting")
  expect tab.is_visible("4 chord changes in 4 throws. That's perfect!")
  expect becomes_true(30s, () => not tab.is_visible("Stop")) and all_stored(tab) == before

  choose(tab, "Lamplighting")
  expect_sounding(tab, "A3 E4 C5")
  throw_each(tab, [past_e_and_f, past_a_and_g, past_e_and_f])
  listen(tab, "Lamplighting")
  expect tab.is_visible("4 chord changes in 5 throws. Your best is 4.")
  expect songbook(tab) == ["Lamplighting, Open now, ★ Perfect, Listen"]
}

test "listening leaves behind a ball in the air or a cheer, and the other song's place stays" {
  set_time_limit(120s)
  tab = begin()
  finish_perfectly(tab)
  tab.click("Next song")
  throw(tab, to_b_minor)
  expect_sounding(tab, "B3 D4 F♯4 D5")
  if each(true, false) { let_fly(tab, past_d) }
  listen(tab, "Lamplighting")
  expect not is_flying(tab) and tab.count(css(".cheer p")) == 0
  wait(3s)
  expect_sounding(tab, "A3 E4 C5")
  tab.click("Next song")
  expect_sounding(tab, "B3 D4 F♯4 D5")
  expect tab.is_visible("Washing Line · chord 3 of 7")
}

test "an evening song that isn't whole or can't be read is ignored, and its place and score stay" {
  tab = open_blank_tab()
  tab.store(:local, "records", `{"fewest_throws":{"Lamplighting":6}}`)
  tab.store(:local, "songs/place/Lamplighting", at_a_minor)
  tab.store(:local, "songs/evening/Lamplighting", each(at_a_minor, "[oops"))
  tab.visit("/")
  expect songbook(tab) == ["Lamplighting, Open now, Best: 6 throws, At chord 3 of 5, Start over"]
}
