import test_tabs { BrowserTab, css, open_blank_tab, open_tab, wait }
import ./known_throws { past_a, past_a_and_g, past_e_and_f, past_g }
import ./player {
  await_landing, begin, finish_first_song, is_flying, is_humming, let_fly, lit, throw,
}

with test_tabs

fn bests(tab: BrowserTab) -> List<Text> {
  tab.click("Songs")
  found = tab.texts(css(".best")).filter(text => not text.is_empty())
  tab.click("Close")
  found
}

test "choosing a song begins it, with its own block and its sound" {
  tab = open_tab("/")
  tab.click("Songs")
  expect tab.has_text("Play Blue Hour", "Am · C · F · Dm · Esus4 · E · Am")
  tab.click("Play Blue Hour")
  wait(100ms)
  expect lit(tab) == "E3 C5 A4" and is_humming(tab, "E3 A4 C5")
  expect tab.is_visible("Blue Hour · chord 2 of 7")
}

test "a ball in the air doesn't follow the player into another song" {
  tab = begin()
  let_fly(tab, past_a)
  tab.click("Songs")
  tab.click("Play Washing Line")
  expect not is_flying(tab)
  wait(2s)
  expect lit(tab) == "B3 G4 D5" and tab.is_visible("2 throws left")
}

test "moving on at once leaves the finished song unplayed, and keeps its record" {
  set_time_limit(120s)
  tab = begin()
  finish_first_song(tab)
  tab.click("Next song")
  wait(3s)
  expect lit(tab) == "B3 G4 D5" and tab.count(css(".cheer p")) == 0
  expect bests(tab) == ["Best: 5 throws"]

  tab.reload()
  tab.click("Light the first chord")
  expect tab.is_visible("Washing Line · chord 2 of 7") and bests(tab) == ["Best: 5 throws"]
}

test "only a better score replaces a record" {
  set_time_limit(120s)
  tab = begin()
  for aim in [past_a_and_g, past_e_and_f, past_a_and_g, past_e_and_f] { throw(tab, aim) }

  expect tab.is_visible("4 chord changes in 4 throws. That's perfect!")
  tab.click("Listen")
  tab.click("Songs")
  tab.click("Play Lamplighting")
  finish_first_song(tab)
  expect tab.is_visible("4 chord changes in 5 throws. Your best is 4.")
  expect bests(tab) == ["★ Perfect"]
}

test "two tabs that finish at the same time keep the better score, and the other records" {
  set_time_limit(120s)
  (quick, slow) = (begin(), begin())
  for aim in [past_a_and_g, past_e_and_f, past_a_and_g] { throw(quick, aim) }
  for aim in [past_g, past_a, past_e_and_f, past_a_and_g] { throw(slow, aim) }

  slow.store(:local, "records", `{"fewest_throws":{"Blue Hour":9}}`)
  for tab in [quick, slow] { let_fly(tab, past_e_and_f) }
  for tab in [quick, slow] { await_landing(tab) }

  expect slow.is_visible("4 chord changes in 5 throws. Your best is 4.")
  for tab in [quick, slow] { expect bests(tab) == ["★ Perfect", "Best: 9 throws"] }
}

test "someone who has finished every song comes back to the first" {
  tab = open_blank_tab()
  scores = songs.map(song => "\"{song.title}\":20").join(",")
  tab.store(:local, "records", `{"fewest_throws":{` + scores + "}}")
  tab.visit("/")
  tab.click("Light the first chord")
  expect tab.is_visible("Lamplighting · chord 2 of 5") and bests(tab).size == 5
}

test "records that can't be read are no records" {
  tab = open_blank_tab()
  tab.store(:local, "records", "[oops")
  tab.visit("/")
  expect bests(tab).is_empty()
}
