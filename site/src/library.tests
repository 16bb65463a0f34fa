// The order of the songs, and which of them the page opens on.
import test_tabs { open_blank_tab }
import ./five
import ./helpers/known_throws { past_a_and_g, past_e_and_f, to_b_minor }
import ./helpers/player { begin, follow_hints, throw, throw_each }
import ./helpers/reading { lit, starred }
import ./helpers/songs_dialog { bests, choose, titles }
import ./helpers/written_songs { open_with }

with test_tabs

test "a player's songs follow the five, in Songs and for Next song" {
  set_time_limit(240s)
  tab = open_with([("Yard", "C Am"), ("Attic", "Am G F E")])
  expect titles(tab)[4..] == ["Last One Up", "Yard", "Attic"]
  choose(tab, "Last One Up")
  follow_hints(tab, 8)
  tab.click("Next song")
  expect tab.is_visible("Yard · chord 2 of 2")
  follow_hints(tab, 1)
  expect tab.is_visible("1 chord change in 1 throw. That's perfect!") and starred(tab) == ["Am"]
  tab.click("Next song")
  follow_hints(tab, 3)
  tab.click("Back to the first song")
  expect tab.is_visible("Lamplighting · chord 2 of 5")
}

test "the page opens on a player's song if it's the first unfinished, or the latest half played" {
  set_time_limit(120s)
  tab = open_with([("Yard", "C Am"), ("Attic", "Am G F E")])
  scores = five.all.map(song => "\"{song.title}\":20").join(",")
  tab.store(:local, "records", `{"fewest_throws":{` + scores + "}}")
  tab.reload()
  tab.click("Light the first chord")
  expect tab.is_visible("Yard · chord 2 of 2")
  choose(tab, "Attic")
  follow_hints(tab, 1)
  left = lit(tab)
  tab.reload()
  tab.click("Carry on with Attic")
  expect tab.is_visible("Attic · chord 3 of 4") and lit(tab) == left
}

test "the page opens on the song with the latest chord, and not on the latest that was chosen" {
  set_time_limit(120s)
  tab = begin()
  throw(tab, past_a_and_g)
  choose(tab, "Washing Line")
  throw(tab, to_b_minor)
  choose(tab, "Lamplighting")
  tab.reload()
  expect tab.is_visible("Carry on with Washing Line")

  choose(tab, "Lamplighting")
  throw(tab, past_e_and_f)
  tab.reload()
  tab.click("Carry on with Lamplighting")
  throw_each(tab, [past_a_and_g, past_e_and_f])
  tab.click("Next song")
  expect tab.is_visible("Washing Line · chord 3 of 7") and starred(tab) == ["Bm"]
  tab.reload()
  expect tab.is_visible("Carry on with Washing Line")
}

test "someone who has finished every song comes back to the first" {
  tab = open_blank_tab()
  scores = five.all.map(song => "\"{song.title}\":20").join(",")
  tab.store(:local, "records", `{"fewest_throws":{` + scores + "}}")
  tab.visit("/")
  tab.click("Light the first chord")
  expect tab.is_visible("Lamplighting · chord 2 of 5") and bests(tab).size == 5
}
