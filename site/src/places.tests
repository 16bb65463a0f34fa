// Leaving a half-played song, and coming back to it.
import test_tabs { open_blank_tab, wait }
import ./helpers/known_throws {
  at_a_minor, at_b_minor, past_a, past_a_and_g, past_d, past_e_and_f, past_g, to_b_minor,
}
import ./helpers/player { begin, finish_perfectly, let_fly, throw, throw_each }
import ./helpers/reading { expect_sounding, is_flying, lit, scene, starred }
import ./helpers/songs_dialog { choose, songbook }

with test_tabs

test "a reload comes back to the last chord that was reached, and not to the miss after it" {
  set_time_limit(120s)
  tab = begin()
  throw_each(tab, [past_a_and_g, past_e_and_f, past_d])
  expect_sounding(tab, "A3 D4 F4 C5")
  tab.reload()
  wait(1s)
  expect_sounding(tab, "")
  tab.click("Carry on with Lamplighting")
  expect_sounding(tab, "A3 F4 C5")
  expect starred(tab) == ["Am", "F"]
  expect tab.is_visible("Lamplighting · chord 4 of 5") and tab.is_visible("2 throws left")
  throw_each(tab, [past_a_and_g, past_e_and_f])
  expect tab.is_visible("4 chord changes in 4 throws. That's perfect!")

  choose(tab, "Lamplighting")
  expect_sounding(tab, "G3 E4 C5")
  expect tab.is_visible("Lamplighting · chord 2 of 5")
}

test "a song with only its opening chord isn't half played" {
  tab = begin()
  choose(tab, "Blue Hour")
  throw(tab, past_d)
  tab.reload()
  tab.click("Light the first chord")
  expect tab.is_visible("Lamplighting · chord 2 of 5")
}

test "a click on the dark block, or Enter, carries on from a song's place" {
  tab = begin()
  throw(tab, past_a_and_g)
  tab.reload()
  if each(true, false) { tab.click(scene()) } else { tab.press("enter") }
  expect lit(tab) == "A3 E4 C5" and not is_flying(tab)
}

test "a song that's left with a ball in the air keeps its place, and the throws that it took" {
  set_time_limit(120s)
  tab = begin()
  expect songbook(tab) == ["Lamplighting, Open now"]
  throw_each(tab, [past_g, past_a])
  let_fly(tab, past_e_and_f)
  choose(tab, "Washing Line")
  wait(3s)
  expect songbook(tab) == ["Lamplighting, At chord 3 of 5, Start over", "Washing Line, Open now"]
  choose(tab, "Lamplighting")
  expect_sounding(tab, "A3 E4 C5")
  expect starred(tab).is_empty()
  throw_each(tab, [past_e_and_f, past_a_and_g, past_e_and_f])
  expect tab.is_visible("4 chord changes in 5 throws. It can be done in 4.")
}

test "starting over a song that isn't open begins it, and leaves the open one's place" {
  set_time_limit(120s)
  tab = begin()
  throw(tab, past_a_and_g)
  choose(tab, "Washing Line")
  throw(tab, to_b_minor)
  tab.click("Songs")
  tab.click("Start over in Lamplighting")
  expect_sounding(tab, "G3 E4 C5")
  expect tab.is_visible("Lamplighting · chord 2 of 5")
  tab.reload()
  expect songbook(tab) == ["Washing Line, Open now, At chord 3 of 7, Start over"]
}

test "starting over drops the place, and keeps the best score and the evening song" {
  set_time_limit(120s)
  tab = begin()
  finish_perfectly(tab)
  choose(tab, "Lamplighting")
  throw(tab, past_a_and_g)
  tab.click("Songs")
  tab.click("Start over in Lamplighting")
  expect_sounding(tab, "G3 E4 C5")
  expect tab.is_visible("Lamplighting · chord 2 of 5")
  tab.reload()
  expect songbook(tab) == ["Lamplighting, ★ Perfect, Listen", "Washing Line, Open now"]
}

test "a place that couldn't have been played is ignored, and harms nothing else" {
  tab = open_blank_tab()
  tab.store(:local, "records", `{"fewest_throws":{"Blue Hour":9}}`)
  tab.store(:local, "songs/place/Washing Line", at_b_minor)
  tab.store(
    :local,
    "songs/place/Lamplighting",
    each(at_a_minor.replace("[1,8,9]", "[2,8,9]"), "[oops"),
  )
  tab.store(:local, "recent", `{"titles":["Lamplighting","Washing Line"]}`)
  tab.visit("/")
  expect songbook(tab)
    == ["Washing Line, Open now, At chord 3 of 7, Start over", "Blue Hour, Best: 9 throws"]
  tab.click("Carry on with Washing Line")
  expect_sounding(tab, "B3 F♯4 D5")
  expect tab.is_visible("Washing Line · chord 3 of 7")
  choose(tab, "Lamplighting")
  expect_sounding(tab, "G3 E4 C5")
  expect tab.is_visible("Lamplighting · chord 2 of 5")
}

test "a place is found even if the order of the songs can't be read" {
  tab = open_blank_tab()
  tab.store(:local, "songs/place/Lamplighting", at_a_minor)
  tab.store(:local, "recent", "[oops")
  tab.visit("/")
  expect tab.is_visible("Carry on with Lamplighting")
}
