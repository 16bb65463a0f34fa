import test_tabs { BrowserTab, becomes_true, css, open_tab, role, wait }
import ./helpers/player { begin, follow_hints, save_audio }
import ./helpers/reading { all_stored, expect_sounding, is_flying, is_humming, lit, scene, verdict }
import ./helpers/songs_dialog { await_saving, start_writing, titles, write_song }

with test_tabs

fn problems(tab: BrowserTab) -> List<Text> { tab.texts(css("form [role=alert]")) }

test "a song that's written begins at once, and can be finished, heard and saved" {
  set_time_limit(240s)
  tab = open_tab("/")
  tab.set_frame_rate(10)
  write_song(tab, "Porch Light", "C G | Am, Am F")
  expect tab.is_visible("Porch Light · chord 2 of 4")
  expect_sounding(tab, "C3 G4 E5")
  expect verdict(tab) == "To reach G: C and E are extra. B and D are missing."
  follow_hints(tab, 3)
  expect tab.is_visible("Back to the first song")

  // A bar lasts 1.92 seconds, and this looks in the middle of each.
  tab.click("Listen")
  wait(960ms)
  for names in ["CEG", "BDG", "ACE", "ACF"] {
    letters = Set.of(lit(tab).words().list().map(note => Text(note[..1])))
    expect letters.keys().sorted().join("") == names and is_humming(tab, lit(tab))
    wait(1920ms)
  }

  expect save_audio(tab).name == "Porch Light.wav" and tab.downloads().size == 1
  tab.reload()
  tab.click("Songs")
  expect tab.texts(css("dialog li:nth-child(6) :is(b, small)")) == ["Porch Light", "C · G · Am · F"]
}

test "a refused song isn't saved, and the form says what's wrong and keeps what was typed" {
  tab = open_tab("/")
  start_writing(tab, "", "")
  tab.click("Save")
  expect problems(tab) == ["Give the song a title.", "Write at least 2 chords."]
    and tab.is_focused("Title")
  for (title, chords, problem) in [
    ("Mine", "C Hm G", "“Hm” isn't a chord that the block can play."),
    ("Mine", "C G/B Cdim", "“G/B” isn't a chord that the block can play."),
    ("Mine", "C am", "“am” isn't a chord that the block can play."),
    ("Mine", "C Cb", "“Cb” isn't a chord that the block can play."),
    (
      "Mine",
      "C# Db",
      "That's only one chord, and a song needs at least 2. A repeat doesn't count.",
    ),
    ("Mine", "C G C G C G C G C G C G C", "That's 13 chords, and the most is 12."),
    (" blue hour ", "C G", "There's already a song called “Blue Hour”."),
    ("   ", "C G", "Give the song a title."),
    ("abcdefghijklmnopqrstuvwxyzabcde", "C G", "That title has 31 characters, and the most is 30."),
  ] {
    tab.type("Title", title)
    tab.type("Chords", chords)
    tab.click("Save")
    expect problems(tab) == [problem]
      and tab.is_focused(if title == "Mine" { "Chords" } else { "Title" })
    expect tab.value("Title") == title and tab.value("Chords") == chords
  }

  expect all_stored(tab).is_empty()
}

test "typing never aims, throws or mutes, and cancelling changes nothing" {
  set_time_limit(120s)
  tab = begin()
  expect becomes_true(1s, () => is_humming(tab, "G3 E4 C5"))
  line = tab.attribute(css(".aim polyline"), "points")
  start_writing(tab, "", "C G")
  tab.focus("Title")
  for key in "shift+m r space shift+h space 1 2 3 4 m h left up".words() { tab.press(key) }

  expect tab.value("Title") == "Mr H 1234mh"
  if each(true, false) { tab.click("Cancel") } else { tab.press("escape") }
  expect tab.is_focused("Write a song")
  tab.click("Close")
  expect tab.attribute("Sound", "aria-pressed") == "true"
    and tab.attribute("Hint", "aria-pressed") == "false"
  expect tab.texts(css(".chalk.chosen")) == ["1"]
    and tab.attribute(css(".aim polyline"), "points") == line
  expect tab.is_visible("2 throws left") and all_stored(tab).is_empty()
}

test "a song can be written with the keyboard alone" {
  set_time_limit(120s)
  tab = open_tab("/")
  tab.press_in(role(:button, "Songs"), "enter")
  for key in "tab tab tab tab tab enter x tab shift+c space shift+g enter".words() {
    tab.press(key)
  }

  await_saving(tab)
  expect tab.is_visible("x · chord 2 of 2") and tab.is_focused(scene()) and not is_flying(tab)
}

test "two tabs that write at the same time keep both songs, but not under one title" {
  set_time_limit(120s)
  (first, second) = (open_tab("/"), open_tab("/"))
  start_writing(first, "Porch Light", "C G Am F")
  start_writing(second, "porch light", "Am G F E")
  for tab in [first, second] { tab.click("Save") }

  await_saving(first)
  expect becomes_true(
    10s,
    () => problems(second) == ["There's already a song called “Porch Light”."],
  )
  second.type("Title", "Attic")
  second.click("Save")
  await_saving(second)
  for tab in [first, second] { expect titles(tab)[5..] == ["Porch Light", "Attic"] }
}
