// Editing and removing a player's songs, in one tab and in two.
import test_tabs { BrowserTab, becomes_true, css, open_tab, role, wait }
import ./helpers/known_throws { past_a_and_g }
import ./helpers/player { ask_for_a_hint, begin, follow_hints, throw }
import ./helpers/reading { all_stored, expect_sounding, has_ring, is_humming, lit, scene }
import ./helpers/songs_dialog {
  agree, await_saving, change, choose, own_songs, remove, songbook, start_editing, titles,
  write_song,
}
import ./helpers/written_songs { open_with, open_with_two }

with test_tabs

fn block(tab: BrowserTab) -> (List<Text>, Int, Text?) {
  (
    tab.texts(css(".window .name")),
    tab.count(css(".balcony")),
    tab.attribute(css(".facade"), "style"),
  )
}

test "a new title keeps everything, and new chords drop it once the player agrees" {
  set_time_limit(240s)
  tab = open_with_two()
  for chords in [3, 1] {
    choose(tab, "Porch Light")
    follow_hints(tab, chords)
  }

  (built, left) = (block(tab), lit(tab))
  change(tab, "Title", "Back Step")
  expect tab.is_visible("Back Step · chord 3 of 4")
  tab.reload()
  tab.click("Carry on with Back Step")
  expect block(tab) == built and lit(tab) == left
  expect songbook(tab) == [
    "Back Step, Open now, Best: 4 throws, At chord 3 of 4, Start over, Listen, Edit, Remove",
    "Attic, Edit, Remove",
  ]

  before = all_stored(tab)
  change(tab, "Chords", "C G Am Em", song: "Back Step")
  tab.click("Keep them")
  expect all_stored(tab) == before and lit(tab) == left and tab.value("Chords") == "C G Am Em"
  tab.press_in("Chords", "enter")
  expect becomes_true(10s, () => tab.is_visible("Change the chords of Back Step?"))
  agree(tab)
  expect tab.is_visible("Back Step · chord 2 of 4") and tab.is_focused(scene())
  expect songbook(tab) == ["Back Step, Open now, Edit, Remove", "Attic, Edit, Remove"]
  change(tab, "Chords", "C G Am F", song: "Back Step")
  expect songbook(tab) == ["Back Step, Open now, Edit, Remove", "Attic, Edit, Remove"]
}

test "Edit shows the chords as they were typed, and respelling them or the title loses nothing" {
  set_time_limit(120s)
  tab = open_with([("Both", "E Fm Ab")])
  choose(tab, "Both")
  follow_hints(tab, 1)
  start_editing(tab, "Title", "BOTH", song: "Both")
  expect tab.value("Chords") == "E Fm Ab"
  tab.type("Chords", "E | Fm | G#")
  tab.click("Save")
  await_saving(tab)
  expect tab.is_visible("BOTH · chord 3 of 3")
  expect tab.texts(css(".chips li:not(.extra)")) == ["G♯", "C", "D♯"]
}

test "removing the open song opens Lamplighting, and the same song starts afresh if it's written again" {
  set_time_limit(240s)
  tab = begin()
  tab.set_frame_rate(10)
  throw(tab, past_a_and_g)
  write_song(tab, "Porch Light", "C G | Am, Am F")
  built = block(tab)
  follow_hints(tab, 3)
  remove(tab, "Porch Light")
  expect tab.is_visible("Lamplighting · chord 3 of 5") and tab.is_focused(scene())
  expect titles(tab).size == 5
  tab.reload()
  expect titles(tab).size == 5
  expect tab.stored_keys(:local) == ["recent", "records", "songs/place/Lamplighting"]
  expect tab.stored(:local, "recent") == `{"titles":["Lamplighting"]}`
  expect tab.stored(:local, "records") == `{"fewest_throws":{}}`

  write_song(tab, "Porch Light", "C G | Am, Am F")
  expect block(tab) == built and songbook(tab)[1..] == ["Porch Light, Open now, Edit, Remove"]
  ask_for_a_hint(tab)
  change(tab, "Chords", "Dm7 G7 Cmaj7")
  expect not has_ring(tab)
  follow_hints(tab, 2)
  expect tab.texts(css("h2")) == ["Your evening song Porch Light"]
}

test "Remove asks first, and removing a song that isn't open leaves the game alone" {
  tab = open_with_two()
  choose(tab, "Attic")
  built = block(tab)
  tab.click("Songs")
  tab.press_in(role(:button, "Remove Porch Light"), "enter")
  tab.press("escape")
  expect tab.is_focused("Remove Porch Light")
  tab.press("enter")
  tab.press_in(css("dialog.confirm .danger"), "enter")
  expect tab.is_focused("Write a song") and tab.texts(css("dialog li b"))[5..] == ["Attic"]
  tab.press("escape")
  expect tab.is_visible("Attic · chord 2 of 4") and block(tab) == built
}

test "a song that another tab removes or rewrites is played to its end, and nothing of that is kept" {
  set_time_limit(240s)
  (first, second) = (open_with_two(), open_tab("/"))
  choose(first, "Porch Light")
  follow_hints(first, 1)
  is_removed = each(true, false)
  if is_removed {
    remove(second, "Porch Light")
  } else {
    change(second, "Chords", "C G Am Em")
    agree(second)
    change(second, "Chords", "C G Am F")
  }

  before = all_stored(first)
  follow_hints(first, 2)
  expect first.texts(css("h2")) == ["Your evening song Porch Light"]
  expect becomes_true(4s, () => first.is_visible("Stop") and is_humming(first, "C3 G4 E5"))
  expect all_stored(first) == before
  listed = songbook(open_tab("/"))[1..].join("; ")
  expect listed
    == "{if is_removed { "" } else { "Porch Light, Edit, Remove; " }}Attic, Edit, Remove"
  first.click("Next song")
  expect first.is_visible("Attic · chord 2 of 4")
}

test "a song that another tab renames goes on being kept" {
  set_time_limit(120s)
  (first, second) = (open_with_two(), open_tab("/"))
  choose(first, "Porch Light")
  change(second, "Title", "Back Step")
  follow_hints(first, 1)
  expect first.is_visible("Back Step · chord 3 of 4")
  expect open_tab("/").is_visible("Carry on with Back Step")
}

test "a tab that hasn't begun doesn't begin chords that another has changed or removed" {
  set_time_limit(120s)
  playing = open_with_two()
  choose(playing, "Porch Light")
  follow_hints(playing, 1)
  (early, late) = (open_tab("/"), open_tab("/"))
  change(playing, "Chords", "C G")
  agree(playing)
  early.click("Light the first chord")
  expect early.is_visible("Porch Light · chord 2 of 2")
  remove(playing, "Porch Light")
  late.click("Light the first chord")
  expect late.is_visible("Lamplighting · chord 2 of 5")
}

test "two tabs that edit one song keep both changes, and an edit outlives a removal" {
  set_time_limit(120s)
  (first, second) = (open_with_two(), open_tab("/"))
  start_editing(first, "Title", "Back Step")
  change(second, "Chords", "C G")
  first.click("Save")
  await_saving(first)
  expect first.is_visible("Back Step · chord 2 of 2")

  start_editing(first, "Chords", "C G F", song: "Back Step")
  remove(second, "Back Step")
  first.click("Save")
  await_saving(first)
  expect titles(second)[5..] == ["Attic", "Back Step"]
}

test "a title that's left alone stays in its field, and saving doesn't undo another tab's rename" {
  set_time_limit(120s)
  (first, second) = (open_tab("/"), open_tab("/"))
  write_song(first, "Porch Light", "C G Am F")
  start_editing(first, "Chords", "C G F")
  change(second, "Title", "Back Step")
  expect first.value("Title") == "Porch Light"
  first.click("Save")
  await_saving(first)
  expect first.is_visible("Back Step · chord 2 of 3")
  for tab in [first, second] { expect titles(tab)[5..] == ["Back Step"] }
}

test "a song that another tab removes while the page asks about its chords is kept as a new one" {
  set_time_limit(120s)
  (first, second) = (open_tab("/"), open_tab("/"))
  first.set_frame_rate(10)
  write_song(first, "Porch Light", "C G Am F")
  follow_hints(first, 1)
  change(first, "Chords", "C G F")
  expect first.is_visible("Change the chords of Porch Light?")
  remove(second, "Porch Light")
  second.click("Close")
  agree(first)
  expect first.is_visible("Porch Light · chord 2 of 3")
  expect songbook(first) == ["Porch Light, Open now, Edit, Remove"]
  expect titles(second)[5..] == ["Porch Light"]
}

test "another tab's rename is kept, even if it comes while the page asks about the chords" {
  set_time_limit(120s)
  (first, second) = (open_with_two(), open_tab("/"))
  choose(first, "Porch Light")
  follow_hints(first, 1)
  change(first, "Chords", "C G F")
  expect first.is_visible("Change the chords of Porch Light?")
  change(second, "Title", "Back Step")
  agree(first)
  expect own_songs(first) == ["Back Step", "C · G · F", "Attic", "Am · G · F · E"]
}

test "removing a song while its evening song plays leaves only Lamplighting's opening sounding" {
  set_time_limit(120s)
  tab = open_tab("/")
  tab.set_frame_rate(10)
  write_song(tab, "Yard", "C Am")
  follow_hints(tab, 1)
  expect becomes_true(3s, () => tab.is_visible("Stop"))
  remove(tab, "Yard")
  expect tab.is_visible("Lamplighting · chord 2 of 5") and lit(tab) == "G3 E4 C5"
  wait(5s)
  expect_sounding(tab, "G3 E4 C5")
  expect titles(tab).size == 5
  expect not tab.stored_keys(:local).any(key => key.starts_with("songs/"))
}
