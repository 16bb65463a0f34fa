// The texts that the page stores, to the letter. Players' browsers already hold texts like these,
// so every later build has to read them.
import test_tabs { open_blank_tab }
import ./helpers/known_throws { to_b_minor }
import ./helpers/player { begin, finish_perfectly, throw }
import ./helpers/reading { all_stored }
import ./helpers/songs_dialog { songbook }

with test_tabs

const after_one_song_and_a_chord: List<(Text, Text)> = [
  ("recent", `{"titles":["Washing Line","Lamplighting"]}`),
  ("records", `{"fewest_throws":{"Lamplighting":4}}`),
  (
    "songs/evening/Lamplighting",
    `{"reached":[{"windows":[2,8,9],"throws":0},{"windows":[1,8,9],"throws":1},`
      + `{"windows":[1,7,9],"throws":1},{"windows":[2,7,9],"throws":1},`
      + `{"windows":[2,8,9],"throws":1}]}`,
  ),
  (
    "songs/place/Washing Line",
    `{"reached":[{"windows":[2,8,11],"throws":0},{"windows":[2,3,7,11],"throws":1}]}`,
  ),
]

test "finishing one song and reaching a chord in the next stores exactly four texts" {
  set_time_limit(120s)
  tab = begin()
  finish_perfectly(tab)
  tab.click("Next song")
  throw(tab, to_b_minor)
  expect all_stored(tab) == after_one_song_and_a_chord.map(((key, text)) => (key, some(text)))
}

test "a browser that's given the stored texts has the place, best score and evening song" {
  tab = open_blank_tab()
  for (key, text) in after_one_song_and_a_chord { tab.store(:local, key, text) }

  tab.visit("/")
  expect tab.is_visible("Carry on with Washing Line")
  expect songbook(tab)
    == ["Lamplighting, ★ Perfect, Listen", "Washing Line, Open now, At chord 3 of 7, Start over"]
}
