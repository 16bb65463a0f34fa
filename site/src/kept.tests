import test_tabs { BrowserTab, becomes_true, css, open_blank_tab, open_tab, wait }
import ./helpers/known_throws { past_a, past_a_and_g, past_d, past_e_and_f, past_g, to_b_minor }
import ./helpers/player {
  begin, finish_in_five_throws, finish_perfectly, let_fly, save_audio, take_aim, throw, throw_each,
}
import ./helpers/reading { all_stored, expect_sounding, is_flying, lit, scene, starred }
import ./helpers/songs_dialog { choose, listen, songbook }

with test_tabs

const first_place = "songs/place/Lamplighting"
const at_a_minor = `{"reached":[{"windows":[2,8,9],"throws":0},{"windows":[1,8,9],"throws":2}]}`
const at_b_minor = `{"reached":[{"windows":[2,8,11],"throws":0},{"windows":[2,7,11],"throws":1}]}`

test "a reload comes back to the last chord that was reached, and not to the miss after it" {
  set_time_limit(120s)
  tab = begin()
  throw_each(tab, [past_a_and_g, past_e_and_f, past_d])
  expect_sounding(tab, "A3 D4 F4 C5")
  tab.reload()
  wait(1s)
  expect_sounding(tab, "")
  tab.click("Carry on with Lamplighting")
  expect_sounding(tab, "A3 F4 C5")
  expect starred(tab) == ["Am", "F"]
  expect tab.is_visible("Lamplighting · chord 4 of 5") and tab.is_visible("2 throws left")
  throw_each(tab, [past_a_and_g, past_e_and_f])
  expect tab.is_visible("4 chord changes in 4 throws. That's perfect!")

  choose(tab, "Lamplighting")
  expect_sounding(tab, "G3 E4 C5")
  expect tab.is_visible("Lamplighting · chord 2 of 5")
}

test "a song with only its opening chord isn't half played" {
  tab = begin()
  choose(tab, "Blue Hour")
  throw(tab, past_d)
  tab.reload()
  tab.click("Light the first chord")
  expect tab.is_visible("Lamplighting · chord 2 of 5")
}

test "a click on the dark block carries on too, and so does Enter" {
  tab = begin()
  throw(tab, past_a_and_g)
  tab.reload()
  if each(true, false) { tab.click(scene()) } else { tab.press("enter") }
  expect lit(tab) == "A3 E4 C5" and not is_flying(tab)
}

test "the page opens on the song with the latest chord, and not on the latest that was chosen" {
  set_time_limit(120s)
  tab = begin()
  throw(tab, past_a_and_g)
  choose(tab, "Washing Line")
  throw(tab, to_b_minor)
  choose(tab, "Lamplighting")
  tab.reload()
  expect tab.is_visible("Carry on with Washing Line")

  choose(tab, "Lamplighting")
  throw(tab, past_e_and_f)
  tab.reload()
  tab.click("Carry on with Lamplighting")
  throw_each(tab, [past_a_and_g, past_e_and_f])
  tab.click("Next song")
  expect tab.is_visible("Washing Line · chord 3 of 7") and starred(tab) == ["Bm"]
  tab.reload()
  expect tab.is_visible("Carry on with Washing Line")
}

test "a song that's left with a ball in the air keeps its place, and the throws that it took" {
  set_time_limit(120s)
  tab = begin()
  expect songbook(tab) == ["Lamplighting, Open now"]
  throw_each(tab, [past_g, past_a])
  let_fly(tab, past_e_and_f)
  choose(tab, "Washing Line")
  wait(3s)
  expect songbook(tab) == ["Lamplighting, At chord 3 of 5, Start over", "Washing Line, Open now"]
  choose(tab, "Lamplighting")
  expect_sounding(tab, "A3 E4 C5")
  expect starred(tab).is_empty()
  throw_each(tab, [past_e_and_f, past_a_and_g, past_e_and_f])
  expect tab.is_visible("4 chord changes in 5 throws. It can be done in 4.")
}

test "starting over a song that isn't open begins it, and leaves the open one's place" {
  set_time_limit(120s)
  tab = begin()
  throw(tab, past_a_and_g)
  choose(tab, "Washing Line")
  throw(tab, to_b_minor)
  tab.click("Songs")
  tab.click("Start over in Lamplighting")
  expect_sounding(tab, "G3 E4 C5")
  expect tab.is_visible("Lamplighting · chord 2 of 5")
  tab.reload()
  expect songbook(tab) == ["Washing Line, Open now, At chord 3 of 7, Start over"]
}

test "a place that couldn't have been played is ignored, and harms nothing else" {
  tab = open_blank_tab()
  tab.store(:local, "records", `{"fewest_throws":{"Blue Hour":9}}`)
  tab.store(:local, "songs/place/Washing Line", at_b_minor)
  tab.store(:local, first_place, each(at_a_minor.replace("[1,8,9]", "[2,8,9]"), "[oops"))
  tab.store(:local, "recent", `{"titles":["Lamplighting","Washing Line"]}`)
  tab.visit("/")
  expect songbook(tab)
    == ["Washing Line, Open now, At chord 3 of 7, Start over", "Blue Hour, Best: 9 throws"]
  tab.click("Carry on with Washing Line")
  expect_sounding(tab, "B3 F♯4 D5")
  expect tab.is_visible("Washing Line · chord 3 of 7")
  choose(tab, "Lamplighting")
  expect_sounding(tab, "G3 E4 C5")
  expect tab.is_visible("Lamplighting · chord 2 of 5")
}

test "two tabs keep each other's songs, and a third opens on the latest chord" {
  set_time_limit(120s)
  (first, second) = (begin(), open_tab("/"))
  throw(first, past_a_and_g)
  choose(second, "Washing Line")
  throw(second, to_b_minor)
  throw(first, past_e_and_f)

  third = open_tab("/")
  expect third.is_visible("Carry on with Lamplighting")
  for tab in [first, third] {
    expect songbook(tab) == [
      "Lamplighting, Open now, At chord 4 of 5, Start over",
      "Washing Line, At chord 3 of 7, Start over",
    ]
  }

  expect second.is_visible("Washing Line · chord 3 of 7")
  expect second.texts(css(".goal h2")) == ["From Bm to E minor"]
}

test "two tabs that reach chords in different songs at the same time keep both" {
  set_time_limit(120s)
  (first, second) = (begin(), begin())
  choose(second, "Washing Line")
  let_fly(first, past_a_and_g)
  let_fly(second, to_b_minor)
  for tab in [first, second] { player.await_landing(tab) }

  choose(first, "Washing Line")
  choose(second, "Lamplighting")
  expect first.is_visible("Washing Line · chord 3 of 7")
  expect second.is_visible("Lamplighting · chord 3 of 5")
}

test "in one song, the latest chord sets the place, even if another tab is further on" {
  set_time_limit(120s)
  (ahead, behind) = (begin(), begin())
  throw_each(ahead, [past_a_and_g, past_e_and_f])
  expect lit(behind) == "G3 E4 C5"
  throw_each(behind, [past_g, past_a])
  expect lit(ahead) == "A3 F4 C5" and starred(ahead) == ["Am", "F"]
  choose(ahead, "Lamplighting")
  expect lit(ahead) == "A3 E4 C5" and starred(ahead).is_empty()
}

test "a tab that hasn't begun stays on its song, and then carries on from the newest place" {
  set_time_limit(120s)
  (waiting, playing) = (open_tab("/"), begin())
  throw_each(playing, [past_a_and_g, past_e_and_f])
  choose(playing, "Washing Line")
  throw(playing, to_b_minor)
  expect lit(waiting) == ""
  waiting.click("Carry on with Lamplighting")
  expect lit(waiting) == "A3 F4 C5"
}

test "a tab that didn't hear of another's chord carries on from it all the same" {
  tab = begin()
  tab.store(:local, first_place, at_a_minor, is_heard: false)
  choose(tab, "Lamplighting")
  expect lit(tab) == "A3 E4 C5"
}

test "a place is found even if the order of the songs can't be read" {
  tab = open_blank_tab()
  tab.store(:local, first_place, at_a_minor)
  tab.store(:local, "recent", "[oops")
  tab.visit("/")
  expect tab.is_visible("Carry on with Lamplighting")
}

test "a place that the browser refused gives way to a later one from another tab" {
  set_time_limit(120s)
  tab = begin()
  tab.set_storage_full(true)
  throw_each(tab, [past_a_and_g, past_e_and_f])
  choose(tab, "Lamplighting")
  expect lit(tab) == "A3 F4 C5"
  tab.set_storage_full(false)
  tab.store(:local, first_place, at_a_minor)
  choose(tab, "Lamplighting")
  expect lit(tab) == "A3 E4 C5"
}

test "an evening song outlasts a reload, and plays and saves as it did at the finish" {
  set_time_limit(120s)
  tab = begin()
  finish_in_five_throws(tab)
  audio = save_audio(tab)
  tab.click("Next song")
  tab.reload()
  expect tab.is_visible("Light the first chord")
  expect songbook(tab) == ["Lamplighting, Best: 5 throws, Listen", "Washing Line, Open now"]

  listen(tab, "Lamplighting")
  expect tab.texts(css("h2")) == ["Your evening song Lamplighting"]
  expect tab.is_visible("4 chord changes in 5 throws. It can be done in 4.")
  expect starred(tab) == ["F", "Csus4", "C"]

  // A bar lasts 1.92 seconds, and this looks in the middle of each.
  wait(960ms)
  for chord in ["G3 E4 C5", "A3 E4 C5", "A3 F4 C5", "G3 F4 C5", "G3 E4 C5"] {
    expect_sounding(tab, chord)
    wait(1920ms)
  }

  expect save_audio(tab) == audio
}

test "only finishing again replaces an evening song, and a worse score does too" {
  set_time_limit(120s)
  tab = begin()
  finish_perfectly(tab)
  choose(tab, "Lamplighting")
  expect lit(tab) == "G3 E4 C5"
  throw_each(tab, [past_g, past_a])
  expect songbook(tab) == ["Lamplighting, Open now, ★ Perfect, At chord 3 of 5, Start over, Listen"]

  before = all_stored(tab)
  listen(tab, "Lamplighting")
  expect tab.is_visible("4 chord changes in 4 throws. That's perfect!")
  expect becomes_true(30s, () => not tab.is_visible("Stop")) and all_stored(tab) == before

  choose(tab, "Lamplighting")
  expect_sounding(tab, "A3 E4 C5")
  throw_each(tab, [past_e_and_f, past_a_and_g, past_e_and_f])
  listen(tab, "Lamplighting")
  expect tab.is_visible("4 chord changes in 5 throws. Your best is 4.")
  expect songbook(tab) == ["Lamplighting, Open now, ★ Perfect, Listen"]
}

test "starting over drops the place, and keeps the best score and the evening song" {
  set_time_limit(120s)
  tab = begin()
  finish_perfectly(tab)
  choose(tab, "Lamplighting")
  throw(tab, past_a_and_g)
  tab.click("Songs")
  tab.click("Start over in Lamplighting")
  expect_sounding(tab, "G3 E4 C5")
  expect tab.is_visible("Lamplighting · chord 2 of 5")
  tab.reload()
  expect songbook(tab) == ["Lamplighting, ★ Perfect, Listen", "Washing Line, Open now"]
}

test "listening leaves behind a ball in the air or a cheer, and the other song's place stays" {
  set_time_limit(120s)
  tab = begin()
  finish_perfectly(tab)
  tab.click("Next song")
  throw(tab, to_b_minor)
  expect_sounding(tab, "B3 D4 F♯4 D5")
  if each(true, false) { let_fly(tab, past_d) }
  listen(tab, "Lamplighting")
  expect not is_flying(tab) and tab.count(css(".cheer p")) == 0
  wait(3s)
  expect_sounding(tab, "A3 E4 C5")
  tab.click("Next song")
  expect_sounding(tab, "B3 D4 F♯4 D5")
  expect tab.is_visible("Washing Line · chord 3 of 7")
}

test "an evening song that isn't whole or can't be read is ignored, and its place and score stay" {
  tab = open_blank_tab()
  tab.store(:local, "records", `{"fewest_throws":{"Lamplighting":6}}`)
  tab.store(:local, first_place, at_a_minor)
  tab.store(:local, "songs/evening/Lamplighting", each(at_a_minor, "[oops"))
  tab.visit("/")
  expect songbook(tab) == ["Lamplighting, Open now, Best: 6 throws, At chord 3 of 5, Start over"]
}

test "another tab's finish doesn't change the evening song that's on the screen" {
  set_time_limit(120s)
  (first, second) = (begin(), begin())
  finish_perfectly(first)
  expect second.is_visible("Lamplighting · chord 2 of 5")
  finish_in_five_throws(second)
  expect first.is_visible("4 chord changes in 4 throws. That's perfect!")
  listen(first, "Lamplighting")
  expect first.is_visible("4 chord changes in 5 throws. Your best is 4.")
}

test "if the browser won't store anything, songs are kept until the page is reloaded" {
  set_time_limit(120s)
  tab = begin()
  tab.set_storage_full(true)
  finish_in_five_throws(tab)
  tab.click("Next song")
  throw(tab, to_b_minor)
  listen(tab, "Lamplighting")
  expect tab.is_visible("4 chord changes in 5 throws. It can be done in 4.")
  expect songbook(tab) == [
    "Lamplighting, Open now, Best: 5 throws, Listen",
    "Washing Line, At chord 3 of 7, Start over",
  ]
  choose(tab, "Washing Line")
  expect_sounding(tab, "B3 D4 F♯4 D5")
  tab.reload()
  expect songbook(tab) == ["Lamplighting, Open now"]
}

const place_warning = "This browser won't store your place, so it only lasts until you reload."

const evening_warning =
  "This browser won't store your evening song, so it only lasts until you reload."

test "each finish whose evening song is refused says so, and it can be heard and saved till a reload" {
  set_time_limit(120s)
  tab = begin()
  for is_full in [true, false, true] {
    choose(tab, "Lamplighting")
    throw_each(tab, [past_a_and_g, past_e_and_f, past_a_and_g])
    tab.set_storage_full(is_full)
    throw(tab, past_e_and_f)
    expect tab.is_visible("4 chord changes in 4 throws. That's perfect!")
    expect tab.is_visible(evening_warning) == is_full and not tab.is_visible(place_warning)
    if not is_full { expect tab.count(css(".toast")) == 0 }

    audio = save_audio(tab)
    listen(tab, "Lamplighting")
    expect_sounding(tab, "G3 E4 C5")
    expect save_audio(tab) == audio
    tab.set_storage_full(false)
  }
}

test "the first place that's refused since the page loaded says so, and play goes on" {
  set_time_limit(120s)
  tab = begin()
  throw(tab, past_a_and_g)
  for _ in 0..2 {
    expect not tab.is_visible(place_warning)
    tab.set_storage_full(true)
    throw(tab, past_e_and_f)
    expect tab.is_visible(place_warning) and tab.is_focused(scene())
    expect becomes_true(10s, () => not tab.is_visible(place_warning))
    throw(tab, past_a_and_g)
    expect tab.texts(css(".goal h2")) == ["From Csus4 to C major"] and tab.count(css(".toast")) == 0
    tab.reload()
    tab.click("Carry on with Lamplighting")
    expect tab.is_visible("Lamplighting · chord 3 of 5")
  }
}

fn expect_warning_clear_of(tab: BrowserTab, warning: Str, targets: [Str]) {
  for (width, height) in [(360, 640), (667, 375), (844, 390), (390, 800)] {
    tab.resize(width, height)
    wait(500ms)
    toast = tab.bounding_box(css(".toast", showing: warning))
    for box in [toast, tab.bounding_box(targets[0])] {
      expect box.x >= 0.0 and box.x + box.width <= F64(width)
      expect box.y >= 0.0 and box.y + box.height <= F64(height)
    }

    for target in targets { expect not toast.overlaps(tab.bounding_box(target)) }
  }
}

test "on a phone, the warnings can be read, and leave the buttons for playing clear" {
  set_time_limit(120s)
  tab = open_blank_tab()
  tab.add_touch_screen()
  tab.resize(390, 800)
  tab.visit("/")
  tab.set_frame_rate(20)
  tab.tap("Light the first chord")
  throw(tab, past_a_and_g)
  tab.set_storage_full(true)
  throw(tab, past_e_and_f)
  expect_warning_clear_of(tab, place_warning, ["Throw", "Hint", "Try again", "Hear it"])

  take_aim(tab, past_a_and_g)
  tab.tap("Throw")
  expect is_flying(tab)
  expect becomes_true(20s, () => not is_flying(tab) and not tab.is_visible(place_warning))
  throw(tab, past_e_and_f)
  no_best_score = css("[role=alert]", showing: "couldn't be saved on this device")
  expect_warning_clear_of(tab, evening_warning, ["Listen", "Save as audio", no_best_score])
}
