// Places and evening songs, when the page is open in several tabs.
import test_tabs { css, open_tab }
import ./five
import ./helpers/known_throws {
  at_a_minor, finish_by_easiest_routes, past_a, past_a_and_g, past_e_and_f, past_g, to_b_minor,
}
import ./helpers/player {
  await_landing, begin, finish_in_five_throws, finish_perfectly, let_fly, throw, throw_each,
}
import ./helpers/reading { lit, starred }
import ./helpers/songs_dialog { choose, listen, songbook }
import ./keepsake

with test_tabs

test "two tabs keep each other's songs, and a third opens on the latest chord" {
  set_time_limit(120s)
  (first, second) = (begin(), open_tab("/"))
  throw(first, past_a_and_g)
  choose(second, "Washing Line")
  throw(second, to_b_minor)
  throw(first, past_e_and_f)

  third = open_tab("/")
  expect third.is_visible("Carry on with Lamplighting")
  for tab in [first, third] {
    expect songbook(tab) == [
      "Lamplighting, Open now, At chord 4 of 5, Start over",
      "Washing Line, At chord 3 of 7, Start over",
    ]
  }

  expect second.is_visible("Washing Line · chord 3 of 7")
  expect second.texts(css(".goal h2")) == ["From Bm to E minor"]
}

test "two tabs that reach chords in different songs at the same time keep both" {
  set_time_limit(120s)
  (first, second) = (begin(), begin())
  choose(second, "Washing Line")
  let_fly(first, past_a_and_g)
  let_fly(second, to_b_minor)
  for tab in [first, second] { await_landing(tab) }

  choose(first, "Washing Line")
  choose(second, "Lamplighting")
  expect first.is_visible("Washing Line · chord 3 of 7")
  expect second.is_visible("Lamplighting · chord 3 of 5")
}

test "in one song, the latest chord sets the place, even if another tab is further on" {
  set_time_limit(120s)
  (ahead, behind) = (begin(), begin())
  throw_each(ahead, [past_a_and_g, past_e_and_f])
  expect lit(behind) == "G3 E4 C5"
  throw_each(behind, [past_g, past_a])
  expect lit(ahead) == "A3 F4 C5" and starred(ahead) == ["Am", "F"]
  choose(ahead, "Lamplighting")
  expect lit(ahead) == "A3 E4 C5" and starred(ahead).is_empty()
}

test "a tab that hasn't begun stays on its song, and then carries on from the newest place" {
  set_time_limit(120s)
  (waiting, playing) = (open_tab("/"), begin())
  throw_each(playing, [past_a_and_g, past_e_and_f])
  choose(playing, "Washing Line")
  throw(playing, to_b_minor)
  expect lit(waiting) == ""
  waiting.click("Carry on with Lamplighting")
  expect lit(waiting) == "A3 F4 C5"
}

test "a tab that didn't hear of another's chord carries on from it all the same" {
  tab = begin()
  tab.store(:local, "songs/place/Lamplighting", at_a_minor, is_heard: false)
  choose(tab, "Lamplighting")
  expect lit(tab) == "A3 E4 C5"
}

test "another tab's finish doesn't change the evening song that's on the screen" {
  set_time_limit(120s)
  (first, second) = (begin(), begin())
  finish_perfectly(first)
  expect second.is_visible("Lamplighting · chord 2 of 5")
  finish_in_five_throws(second)
  expect first.is_visible("4 chord changes in 4 throws. That's perfect!")
  listen(first, "Lamplighting")
  expect first.is_visible("4 chord changes in 5 throws. Your best is 4.")
}

test "a tab that was frozen shows what was saved meanwhile" {
  tab = begin()
  tab.hide()
  whole = finish_by_easiest_routes(five.all[2])
  tab.store(:local, "songs/evening/Blue Hour", keepsake.write(whole), is_heard: false)
  tab.show()
  expect songbook(tab) == ["Lamplighting, Open now", "Blue Hour, Listen"]
}
