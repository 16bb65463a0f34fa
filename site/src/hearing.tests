import test_tabs { BrowserTab, becomes_true, css, open_tab, role, wait }
import ./aim { Aim }
import ./helpers/known_throws { past_a_and_g, past_g, past_high_a, past_nothing, perfect_throws }
import ./helpers/player {
  ask_for_a_hint, await_landing, begin, finish_perfectly, let_fly, save_audio, take_aim, throw,
}
import ./helpers/reading { all_stored, expect_sounding, is_flying, is_humming, lit, verdict }
import ./helpers/songs_dialog { await_saving, choose, start_writing }

with test_tabs

fn begin_humming() -> BrowserTab {
  tab = begin()
  expect becomes_true(1s, () => is_humming(tab, "G3 E4 C5"))
  tab
}

fn hear_it_out(tab: BrowserTab, heard: Str, afterward: Str) {
  tab.click("Hear it")
  expect_sounding(tab, heard)
  wait(2s)
  expect_sounding(tab, afterward)
}

test "Hear it, or the C key, plays the chord for two seconds, and then the hum comes back" {
  is_by_key = each(false, true)
  tab = begin_humming()
  if is_by_key { tab.press("c") } else { tab.click("Hear it") }
  expect_sounding(tab, "A3 E4 C5")
  wait(1800ms)
  expect_sounding(tab, "A3 E4 C5")
  wait(200ms)
  expect_sounding(tab, "G3 E4 C5")
  wait(1s)
  expect_sounding(tab, "G3 E4 C5")
  expect tab.is_visible("Lamplighting · chord 2 of 5") and tab.is_visible("2 throws left")
  expect verdict(tab) == "To reach Am: G is extra. A is missing."
  expect all_stored(tab).is_empty()
}

test "after a miss, Hear it goes by the notes that were left humming" {
  (aim, heard, humming, said) = each(
    (past_high_a, "E4 C5 A4", "G3 E4 C5 A4", "Not Am yet. G is extra."),
    (
      Aim { spot: :left, x: 50, y: 170 },
      "A3 C4 E4 C5",
      "G3 C4 G4 E4 C5",
      "Not Am yet. G is extra. A is missing.",
    ),
  )
  tab = begin_humming()
  throw(tab, aim)
  hear_it_out(tab, heard, humming)
  expect tab.is_visible("1 throw left") and verdict(tab) == said
}

test "Hear it plays out of silence with both throws spent, and a refused throw doesn't end it" {
  tab = begin_humming()
  choose(tab, "Blue Hour")
  hear_it_out(tab, "E3 G4 C5", "E3 C5 A4")
  throw(tab, Aim { spot: :left, x: 250, y: 560 })
  throw(tab, Aim { spot: :far_left, x: 300, y: 40 })
  expect_sounding(tab, "")
  tab.click("Hear it")
  tab.press("space")
  expect_sounding(tab, "E3 C4 G4")
  wait(2s)
  expect_sounding(tab, "")
  expect tab.is_visible("0 throws left")
}

test "pressing Hear it again starts the two seconds again, and opening a song ends it" {
  tab = begin_humming()
  choose(tab, "Night Bus")
  for _ in 0..2 {
    tab.click("Hear it")
    wait(1500ms)
    expect_sounding(tab, "A3 G3 C4 E4")
  }

  wait(1s)
  expect_sounding(tab, "A3 F3 C4")
  tab.click("Hear it")
  choose(tab, "Washing Line")
  for _ in 0..3 {
    expect_sounding(tab, "B3 G4 D5")
    wait(1s)
  }
}

test "trying again ends Hear it at once, and its old two seconds don't cut the next short" {
  tab = begin_humming()
  throw(tab, past_high_a)
  tab.click("Hear it")
  wait(1s)
  tab.click("Try again")
  expect_sounding(tab, "G3 E4 C5")
  tab.click("Hear it")
  wait(1500ms)
  expect_sounding(tab, "A3 E4 C5")
  tab.press("r")
  expect_sounding(tab, "G3 E4 C5")
}

test "Hear it doesn't unmute, typing a C doesn't start it, and a player's song has it too" {
  set_time_limit(120s)
  tab = begin_humming()
  tab.click("Sound")
  tab.click("Hear it")
  expect tab.attribute("Sound", "aria-pressed") == "false" and tab.count(css(".meter")) == 0
  wait(2s)
  start_writing(tab, "C C C", "Cmaj7 F#maj7")
  for field in ["Title", "Chords"] {
    for key in ["c", "shift+c"] { tab.press_in(field, key) }
  }

  expect lit(tab) == "G3 E4 C5"
  tab.type("Title", "C C C")
  tab.type("Chords", "Cmaj7 F#maj7")
  tab.click("Save")
  await_saving(tab)
  tab.click("Sound")
  tab.click("Hear it")
  notes = lit(tab)
  expect notes.words().list().map(note => Text(note[..note.size - 1])).sorted()
    == ["A♯", "C♯", "F", "F♯"]
  expect becomes_true(1s, () => is_humming(tab, notes))
}

test "a song ends and is kept the same with Hear it as without, and the final screen has none" {
  set_time_limit(240s)
  chords = ["G3 E4 C5", "A3 E4 C5", "A3 F4 C5", "G3 F4 C5", "G3 E4 C5"]
  tab = begin_humming()
  for i, aim in perfect_throws {
    stored = all_stored(tab)
    hear_it_out(tab, chords[i + 1], chords[i])
    expect all_stored(tab) == stored
    throw(tab, aim)
  }

  expect tab.is_visible("4 chord changes in 4 throws. That's perfect!")
  expect not tab.is_visible("Hear it")
  screen = tab.screen()
  tab.press("c")
  expect tab.screen() == screen

  other = open_tab("/", browser: "other")
  other.set_frame_rate(20)
  other.click("Light the first chord")
  finish_perfectly(other)
  expect save_audio(tab).body == save_audio(other).body
  expect tab.downloads().size == 1 and other.downloads().size == 1
  expect all_stored(tab) == all_stored(other)
}

// All that tells the player how things stand, and what to throw next.
fn guidance(tab: BrowserTab) -> List<Text> {
  tab.texts(css(".eyebrow, .chips .extra, .chips .missing, .verdict, .forecast, .advice, .cheer"))
    + [
      "{tab.count(css(".mark.extra"))} extra and {tab.count(css(".mark.missing"))} missing",
      "{tab.count(css(".aim.matches"))} gold",
      tab.attribute(css(".peak"), "d") else "no aim",
    ]
}

test "while Hear it plays, the marks, the tiles, the forecast and a hint stay as they were" {
  set_time_limit(120s)
  tab = begin_humming()
  ask_for_a_hint(tab)
  before = guidance(tab)
  expect before.has("This throw leaves A, C and E: A minor!") and before.has("1 gold")
  tab.click("Hear it")
  expect_sounding(tab, "A3 E4 C5")
  expect guidance(tab) == before
}

test "a throw ends Hear it at once, and does what it would have done" {
  (aim, left, said) = each(
    (past_nothing, "G3 E4 C5", "Not Am yet. G is extra. A is missing."),
    (past_a_and_g, "A3 E4 C5", "To reach F: E is extra. F is missing."),
  )
  tab = begin_humming()
  take_aim(tab, aim)
  tab.click("Hear it")
  tab.press("space")
  expect is_flying(tab) and lit(tab) == "G3 E4 C5"
  await_landing(tab)
  expect_sounding(tab, left)
  expect verdict(tab) == said
}

test "with the ball in the air, Hear it plays until the ball toggles a window" {
  tab = begin_humming()
  let_fly(tab, past_g)
  tab.press("c")
  expect is_flying(tab) and lit(tab) == "A3 E4 C5"
  expect becomes_true(1900ms, () => lit(tab) != "A3 E4 C5")
  expect is_flying(tab)
  expect_sounding(tab, "E4 C5")
}

test "a ball that lands while Hear it plays is judged by the player's own windows" {
  tab = begin_humming()
  let_fly(tab, past_nothing)
  while is_flying(tab) {
    tab.press("c")
    wait(500ms)
  }

  expect_sounding(tab, "A3 E4 C5")
  expect verdict(tab) == "Not Am yet. G is extra. A is missing." and all_stored(tab).is_empty()
}

test "Enter on Hear it never throws, even once the next chord is asked for" {
  tab = begin_humming()
  let_fly(tab, past_a_and_g)
  tab.press_in(role(:button, "Hear it"), "enter")
  await_landing(tab)
  for key in ["enter", "space"] {
    tab.press(key)
    expect not is_flying(tab)
    expect_sounding(tab, "A3 F4 C5")
  }
}

test "How to play mentions Hear it and its key" {
  tab = begin()
  tab.click("How to play")
  expect tab.has_text(css("dialog ul"), "press Hear it, or the C key")
  expect tab.texts(css("dialog dt")).find("Hear it") is some(row)
    and tab.texts(css("dialog dd"))[row] == "C"
}
