import test_tabs { BrowserTab, css, open_blank_tab, open_tab, wait }
import ./helpers/known_throws { past_d }
import ./helpers/written_songs { open_with }
import ./helpers/player { begin, follow_hints, throw }
import ./helpers/reading { lit, scene }
import ./helpers/songs_dialog

with test_tabs

test "the windows are dark until the player begins, and then they show the first chord" {
  tab = open_tab("/")
  expect tab.texts(css(".window .name")).join(" ") == "F3 A3 G3 C4 D4 B3 G4 F4 E4 C5 B4 A4"
  expect lit(tab) == ""
  tab.click("Light the first chord")
  expect lit(tab) == "G3 E4 C5"
  expect tab.name_of(css("#courtyard")) == "The courtyard. Lit windows: G3, E4, C5."
}

test "each balcony is drawn under its window" {
  tab = open_tab("/")
  expect tab.count(css(".balcony")) == 4
  expect tab.attribute(css(`.window[data-note="B3"]`), "transform") == "translate(590 482)"
  expect tab.count(css(`.balcony[transform="translate(538 515)"]`)) == 1
}

test "the page says how to aim, until the first throw" {
  tab = begin()
  expect tab.has_text(css(".coaching"), "Point where the arc should peak, and click to throw.")
  throw(tab, past_d)
  expect tab.count(css(".coaching")) == 0
}

test "the chord, the block and the Throw button fit on the screen together" {
  (width, height) = each((360, 640), (390, 664), (844, 390), (820, 1180), (1366, 640), (1920, 1080))
  tab = begin()
  tab.resize(width, height)
  expect not tab.overflows_horizontally(css("html"))
  for target in [css(".goal"), scene(), "Throw"] {
    box = tab.bounding_box(target)
    expect box.y >= -1.0 and box.y + box.height <= F64(height) + 1.0
  }
}

fn expect_room_to_hear_and_throw(tab: BrowserTab, width: Int, height: Int) {
  tab.resize(width, height)
  wait(1s)
  for target in ["Hear it", "Throw"] {
    box = tab.bounding_box(target)
    expect box.x >= 0.0 and box.x + box.width <= F64(width)
    expect box.y >= 0.0 and box.y + box.height <= F64(height)
  }

  (name, button) = (tab.bounding_box(css(".goal h2")), tab.bounding_box("Hear it"))
  expect button.x >= name.x + name.width
    and name.y < button.y + button.height / 2.0
    and button.y + button.height / 2.0 < name.y + name.height
}

test "Hear it is beside even the longest chord's name, and leaves Throw on a phone's screen" {
  set_time_limit(120s)
  tab = open_with([("Sharps", "G#sus4 D#m7")])
  songs_dialog.choose(tab, "Night Bus")
  follow_hints(tab, 2)
  expect tab.texts(css(".goal h2")) == ["From Dm7 to B♭ major seventh"]
  expect_room_to_hear_and_throw(tab, 390, 800)
  songs_dialog.choose(tab, "Sharps")
  for (width, height) in [(390, 800), (360, 640), (390, 664), (844, 390), (1366, 768)] {
    expect_room_to_hear_and_throw(tab, width, height)
  }
}

test "a touch screen's larger buttons leave Throw on the screen too" {
  tab = open_blank_tab()
  tab.add_touch_screen()
  tab.visit("/")
  songs_dialog.choose(tab, "Night Bus")
  for (width, height) in [(390, 800), (360, 640)] {
    expect_room_to_hear_and_throw(tab, width, height)
  }
}

test "nothing that a player does makes the page panic" {
  set_time_limit(480s)
  begin().run_random_steps(60)
}
