// Choosing a song in Songs, by mouse, by touch and by keyboard.
import test_tabs { BrowserTab, css, open_blank_tab, open_tab, role, wait }
import ./five
import ./game { Game }
import ./helpers/known_throws { finish_by_easiest_routes, past_a }
import ./helpers/player { begin, let_fly }
import ./helpers/reading { is_flying, is_humming, lit, scene }
import ./keepsake

with test_tabs

test "choosing a song begins it, with its own block and its sound" {
  tab = open_tab("/")
  tab.click("Songs")
  expect tab.has_text("Play Blue Hour", "Am · C · F · Dm · Esus4 · E · Am")
  tab.click("Play Blue Hour")
  wait(100ms)
  expect lit(tab) == "E3 C5 A4" and is_humming(tab, "E3 A4 C5")
  expect tab.is_visible("Blue Hour · chord 2 of 7")
}

test "a ball in the air doesn't follow the player into another song" {
  tab = begin()
  let_fly(tab, past_a)
  tab.click("Songs")
  tab.click("Play Washing Line")
  expect not is_flying(tab)
  wait(2s)
  expect lit(tab) == "B3 G4 D5" and tab.is_visible("2 throws left")
}

// A browser with the most that can be kept: every song finished, and then left one chord short.
fn open_full_songbook() -> BrowserTab {
  tab = open_blank_tab()
  for song in five.all {
    whole = finish_by_easiest_routes(song)
    place = Game.resume(song, whole.reached[..song.changes()]) else panic("these were just played")
    tab.store(:local, "songs/evening/{song.title}", keepsake.write(whole))
    tab.store(:local, "songs/place/{song.title}", keepsake.write(place))
  }

  scores = five.all.map(song => "\"{song.title}\":{2 * song.changes()}").join(",")
  tab.store(:local, "records", `{"fewest_throws":{` + scores + "}}")
  tab.visit("/")
  tab
}

fn press_by_keyboard(tab: BrowserTab, button: Str, key: Str) {
  tab.press_in(role(:button, "Songs"), key)
  for _ in 0..3 * five.all.size {
    if not tab.is_focused(button) { tab.press("tab") }
  }

  expect tab.is_focused(button)
  tab.press(key)
}

test "carrying on, starting over and listening all work by keyboard" {
  set_time_limit(120s)
  tab = open_full_songbook()
  for (title, key) in [("Washing Line", "enter"), ("Blue Hour", "space")] {
    press_by_keyboard(tab, "Play {title}", key)
    expect tab.is_visible("{title} · chord 7 of 7")
    expect tab.is_focused(scene()) and not is_flying(tab)
    press_by_keyboard(tab, "Listen to {title}", key)
    expect tab.texts(css("h2")) == ["Your evening song {title}"] and tab.is_visible("Stop")
    tab.press("shift+tab")
    expect tab.is_focused("Next song")
    press_by_keyboard(tab, "Start over in {title}", key)
    expect tab.is_visible("{title} · chord 2 of 7")
    expect tab.is_focused(scene()) and not is_flying(tab)
  }

  tab.click("Songs")
  expect tab.texts(css("[aria-current=true] b")) == ["Blue Hour"]
}

test "a full songbook fits a phone, with no button over another" {
  set_time_limit(120s)
  tab = open_full_songbook()
  tab.click("Songs")
  for (width, height) in [(320, 568), (390, 664), (844, 390)] {
    tab.resize(width, height)
    wait(1s)
    dialog = tab.bounding_box(css("dialog"))
    expect dialog.y >= 0.0 and dialog.y + dialog.height <= F64(height)
    expect dialog.x >= 0.0 and dialog.x + dialog.width <= F64(width)
    expect not tab.overflows_horizontally(css("dialog"))
    boxes = tab.bounding_boxes(css("dialog li :is(button, .place)"))
    expect boxes.size == 20 and boxes.all(box => boxes.count(other => box.overlaps(other)) == 1)
  }

  tab.resize(320, 568)
  tab.tap("Listen to Last One Up")
  expect tab.texts(css("h2")) == ["Your evening song Last One Up"]
}

test "a double click on Start over doesn't throw, and one on Listen presses nothing beneath" {
  set_time_limit(120s)
  tab = open_full_songbook()
  tab.resize(390, 664)
  tab.click("Songs")
  expect tab.bounding_box("Start over in Blue Hour").overlaps(tab.bounding_box(scene()))
  tab.double_click("Start over in Blue Hour")
  expect not is_flying(tab) and tab.is_visible("Blue Hour · chord 2 of 7")
  tab.click("Songs")
  tab.double_click("Listen to Lamplighting")
  expect tab.texts(css("h2")) == ["Your evening song Lamplighting"] and tab.is_visible("Stop")
}
