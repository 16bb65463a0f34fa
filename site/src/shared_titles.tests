// Songs that have come to be kept under one title.
import test_tabs { css, open_tab }
import ./helpers/player { follow_hints }
import ./helpers/songs_dialog {
  await_saving, change, click_in_row, own_songs, remove, songbook, start_writing, write_song,
}
import ./helpers/written_songs { open_with }

with test_tabs

test "two songs that are kept under one title are both listed, each with what it has earned" {
  set_time_limit(240s)
  tab = open_with([("Attic", "Am G F E"), ("Spare", "C G Am F Dm G7 C")])
  tab.set_storage_full(true)
  change(tab, "Title", "Attic, first go", song: "Attic")
  expect tab.has_text(css(".toast"), "won't store your song")
  tab.set_storage_full(false)
  remove(tab, "Spare")
  tab.click("Close")
  write_song(tab, "Attic", "C F")
  tab.reload()
  expect own_songs(tab) == ["Attic", "Am · G · F · E", "Attic", "C · F"]

  click_in_row(tab, 7, "Play Attic")
  follow_hints(tab, 1)
  expect songbook(tab)
    == ["Attic, Edit, Remove", "Attic, Open now, ★ Perfect, Listen, Edit, Remove"]

  start_writing(tab, "attic", "G D")
  tab.click("Save")
  expect tab.is_visible("There's already a song called “Attic”.")
  for button in ["Cancel", "Close"] { tab.click(button) }

  click_in_row(tab, 6, "Edit Attic")
  tab.type("Title", "ATTIC")
  tab.click("Save")
  expect tab.is_visible("There's already a song called “Attic”.")
  tab.type("Title", "Attic")
  tab.type("Chords", "Am F")
  tab.click("Save")
  await_saving(tab)
  expect own_songs(tab) == ["Attic", "Am · F", "Attic", "C · F"]

  click_in_row(tab, 6, "Remove Attic")
  tab.click(css("dialog.confirm .danger"))
  tab.reload()
  expect own_songs(tab) == ["Attic", "C · F"]
  expect songbook(tab)[1..] == ["Attic, ★ Perfect, Listen, Edit, Remove"]
}

test "a kept song with the title of one of the five shares nothing with it" {
  set_time_limit(120s)
  tab = open_with([("Lamplighting", "C F G")])
  click_in_row(tab, 6, "Play Lamplighting")
  follow_hints(tab, 1)
  tab.reload()
  expect songbook(tab) == ["Lamplighting, Open now, At chord 3 of 3, Start over, Edit, Remove"]
  click_in_row(tab, 1, "Play Lamplighting")
  expect tab.is_visible("Lamplighting · chord 2 of 5")
}

test "a title that's left alone is accepted, even if another tab removes the song meanwhile" {
  set_time_limit(120s)
  (first, second) = (open_with([("Attic", "Am G"), ("Attic", "C F")]), open_tab("/"))
  click_in_row(first, 6, "Edit Attic")
  first.type("Chords", "Am F")
  click_in_row(second, 6, "Remove Attic")
  second.click(css("dialog.confirm .danger"))
  first.click("Save")
  await_saving(first)
  expect own_songs(first) == ["Attic", "C · F", "Attic", "Am · F"]
}
