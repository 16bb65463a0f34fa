// What the page keeps, and what it warns of, when the browser refuses to store things.
import test_tabs { BrowserTab, becomes_true, css, open_blank_tab, open_tab, wait }
import ./helpers/known_throws { at_a_minor, past_a_and_g, past_e_and_f, to_b_minor }
import ./helpers/player {
  begin, finish_in_five_throws, finish_perfectly, follow_hints, save_audio, take_aim, throw,
  throw_each,
}
import ./helpers/reading { all_stored, expect_sounding, is_flying, lit, scene }
import ./helpers/songs_dialog {
  agree, await_saving, change, choose, listen, remove, songbook, titles, write_song,
}
import ./helpers/written_songs { open_with_two }

with test_tabs

const song_warning = "This browser won't store your song, so it only lasts until you reload."
const place_warning = "This browser won't store your place, so it only lasts until you reload."
const best_score_notice = "Your changes couldn't be saved on this device."

const evening_warning =
  "This browser won't store your evening song, so it only lasts until you reload."

test "if the browser won't store anything, songs are kept until the page is reloaded" {
  set_time_limit(120s)
  tab = begin()
  tab.set_storage_full(true)
  finish_in_five_throws(tab)
  tab.click("Next song")
  throw(tab, to_b_minor)
  listen(tab, "Lamplighting")
  expect tab.is_visible("4 chord changes in 5 throws. It can be done in 4.")
  expect songbook(tab) == [
    "Lamplighting, Open now, Best: 5 throws, Listen",
    "Washing Line, At chord 3 of 7, Start over",
  ]
  choose(tab, "Washing Line")
  expect_sounding(tab, "B3 D4 F♯4 D5")
  tab.reload()
  expect songbook(tab) == ["Lamplighting, Open now"]
}

test "a place that the browser refused gives way to a later one from another tab" {
  set_time_limit(120s)
  tab = begin()
  tab.set_storage_full(true)
  throw_each(tab, [past_a_and_g, past_e_and_f])
  choose(tab, "Lamplighting")
  expect lit(tab) == "A3 F4 C5"
  tab.set_storage_full(false)
  tab.store(:local, "songs/place/Lamplighting", at_a_minor)
  choose(tab, "Lamplighting")
  expect lit(tab) == "A3 E4 C5"
}

test "each finish whose evening song is refused says so, and it can be heard and saved till a reload" {
  set_time_limit(120s)
  tab = begin()
  for is_full in [true, false, true] {
    choose(tab, "Lamplighting")
    throw_each(tab, [past_a_and_g, past_e_and_f, past_a_and_g])
    tab.set_storage_full(is_full)
    throw(tab, past_e_and_f)
    expect tab.is_visible("4 chord changes in 4 throws. That's perfect!")
    expect tab.is_visible(evening_warning) == is_full and not tab.is_visible(place_warning)
    if not is_full { expect tab.count(css(".toast")) == 0 }

    audio = save_audio(tab)
    listen(tab, "Lamplighting")
    expect_sounding(tab, "G3 E4 C5")
    expect save_audio(tab) == audio
    tab.set_storage_full(false)
  }
}

test "the first place that's refused since the page loaded says so, and play goes on" {
  set_time_limit(120s)
  tab = begin()
  throw(tab, past_a_and_g)
  for _ in 0..2 {
    expect not tab.is_visible(place_warning)
    tab.set_storage_full(true)
    throw(tab, past_e_and_f)
    expect tab.is_visible(place_warning) and tab.is_focused(scene())
    expect becomes_true(10s, () => not tab.is_visible(place_warning))
    throw(tab, past_a_and_g)
    expect tab.texts(css(".goal h2")) == ["From Csus4 to C major"] and tab.count(css(".toast")) == 0
    tab.reload()
    tab.click("Carry on with Lamplighting")
    expect tab.is_visible("Lamplighting · chord 3 of 5")
  }
}

test "if the browser won't store a song, the page says so, and it lasts until a reload" {
  set_time_limit(120s)
  tab = begin()
  tab.set_storage_full(true)
  write_song(tab, "Porch Light", "C G Am F")
  expect tab.is_visible(song_warning)
  follow_hints(tab, 1)
  choose(tab, "Blue Hour")
  choose(tab, "Porch Light")
  expect tab.is_visible("Porch Light · chord 3 of 4")
  tab.reload()
  expect titles(tab).size == 5
}

test "after an edit that the browser refused, a reload brings back the song with its place" {
  set_time_limit(120s)
  tab = open_with_two()
  choose(tab, "Porch Light")
  follow_hints(tab, 1)
  tab.set_storage_full(true)
  change(tab, "Chords", "C G F")
  agree(tab)
  expect tab.is_visible("Porch Light · chord 2 of 3") and tab.has_text(css(".toast"), "won't store")
  tab.reload()
  tab.click("Carry on with Porch Light")
  expect tab.is_visible("Porch Light · chord 3 of 4")
}

fn write_a_refused_song() -> BrowserTab {
  tab = open_tab("/")
  tab.set_frame_rate(10)
  tab.set_storage_full(true)
  write_song(tab, "Porch Light", "C G Am F")
  expect tab.is_visible(song_warning)
  tab
}

fn has_warning(tab: BrowserTab) -> Bool { tab.count(css(".toast")) > 0 }

test "saving a refused song unchanged stores it once there's room, and its place is found again" {
  set_time_limit(120s)
  tab = write_a_refused_song()
  follow_hints(tab, 1)
  tab.set_storage_full(false)
  follow_hints(tab, 1)
  expect becomes_true(20s, () => not has_warning(tab))
  for button in ["Songs", "Edit Porch Light", "Save"] { tab.click(button) }

  await_saving(tab)
  expect not has_warning(tab)
  tab.reload()
  tab.click("Carry on with Porch Light")
  expect tab.is_visible("Porch Light · chord 4 of 4")
}

test "removing a refused song gives no warning, and stores nothing" {
  set_time_limit(120s)
  tab = write_a_refused_song()
  expect becomes_true(20s, () => not has_warning(tab))
  remove(tab, "Porch Light")
  expect not has_warning(tab) and not tab.is_visible(best_score_notice)
  expect tab.is_visible("Lamplighting · chord 2 of 5") and titles(tab).size == 5
  expect all_stored(tab).is_empty()
}

fn expect_warning_clear_of(tab: BrowserTab, warning: Str, targets: [Str]) {
  for (width, height) in [(360, 640), (667, 375), (844, 390), (390, 800)] {
    tab.resize(width, height)
    wait(500ms)
    toast = tab.bounding_box(css(".toast", showing: warning))
    for box in [toast, tab.bounding_box(targets[0])] {
      expect box.x >= 0.0 and box.x + box.width <= F64(width)
      expect box.y >= 0.0 and box.y + box.height <= F64(height)
    }

    for target in targets { expect not toast.overlaps(tab.bounding_box(target)) }
  }
}

fn begin_on_a_phone() -> BrowserTab {
  tab = open_blank_tab()
  tab.add_touch_screen()
  tab.resize(390, 800)
  tab.visit("/")
  tab.set_frame_rate(20)
  tab.tap("Light the first chord")
  tab
}

test "on a phone, the warnings can be read, and leave the buttons for playing clear" {
  set_time_limit(120s)
  tab = begin_on_a_phone()
  throw(tab, past_a_and_g)
  tab.set_storage_full(true)
  throw(tab, past_e_and_f)
  expect_warning_clear_of(tab, place_warning, ["Throw", "Hint", "Try again", "Hear it"])

  take_aim(tab, past_a_and_g)
  tab.tap("Throw")
  expect is_flying(tab)
  expect becomes_true(20s, () => not is_flying(tab) and not tab.is_visible(place_warning))
  throw(tab, past_e_and_f)
  no_best_score = css("[role=alert]", showing: "couldn't be saved on this device")
  expect_warning_clear_of(tab, evening_warning, ["Listen", "Save as audio", no_best_score])
}

test "the notice of a refused best score stays until it's dismissed, and doesn't come back" {
  set_time_limit(120s)
  tab = begin_on_a_phone()
  tab.set_storage_full(true)
  finish_perfectly(tab)
  tab.click("Next song")
  wait(1m)
  expect tab.is_visible(best_score_notice)
  expect tab.bounding_box(css("[role=alert]", showing: best_score_notice))
    .overlaps(tab.bounding_box("Throw"))
  tab.click("Dismiss")
  expect not tab.is_visible(best_score_notice)
  throw(tab, to_b_minor)
  expect not tab.is_visible(best_score_notice) and not has_warning(tab)
  expect songbook(tab)
    == ["Lamplighting, ★ Perfect, Listen", "Washing Line, Open now, At chord 3 of 7, Start over"]
}
