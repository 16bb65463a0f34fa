// Best scores.
import test_tabs { css, open_blank_tab, wait }
import ./helpers/known_throws { past_a, past_a_and_g, past_e_and_f, past_g }
import ./helpers/player {
  await_landing, begin, finish_in_five_throws, finish_perfectly, let_fly, throw_each,
}
import ./helpers/reading { lit }
import ./helpers/songs_dialog { bests }

with test_tabs

test "moving on at once leaves the finished song unplayed, and keeps its record" {
  set_time_limit(120s)
  tab = begin()
  finish_in_five_throws(tab)
  tab.click("Next song")
  wait(3s)
  expect lit(tab) == "B3 G4 D5" and tab.count(css(".cheer p")) == 0
  expect bests(tab) == ["Best: 5 throws"]

  tab.reload()
  tab.click("Light the first chord")
  expect tab.is_visible("Washing Line · chord 2 of 7") and bests(tab) == ["Best: 5 throws"]
}

test "only a better score replaces a record" {
  set_time_limit(120s)
  tab = begin()
  finish_perfectly(tab)
  expect tab.is_visible("4 chord changes in 4 throws. That's perfect!")
  tab.click("Listen")
  tab.click("Songs")
  tab.click("Play Lamplighting")
  finish_in_five_throws(tab)
  expect tab.is_visible("4 chord changes in 5 throws. Your best is 4.")
  expect bests(tab) == ["★ Perfect"]
}

test "two tabs that finish at the same time keep the better score, and the other records" {
  set_time_limit(120s)
  (quick, slow) = (begin(), begin())
  throw_each(quick, [past_a_and_g, past_e_and_f, past_a_and_g])
  throw_each(slow, [past_g, past_a, past_e_and_f, past_a_and_g])
  slow.store(:local, "records", `{"fewest_throws":{"Blue Hour":9}}`)
  for tab in [quick, slow] { let_fly(tab, past_e_and_f) }
  for tab in [quick, slow] { await_landing(tab) }

  expect slow.is_visible("4 chord changes in 5 throws. Your best is 4.")
  for tab in [quick, slow] { expect bests(tab) == ["★ Perfect", "Best: 9 throws"] }
}

test "records that can't be read are no records" {
  tab = open_blank_tab()
  tab.store(:local, "records", "[oops")
  tab.visit("/")
  expect bests(tab).is_empty()
}
