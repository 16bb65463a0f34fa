// The page fits screens of all sizes.
import test_tabs { BrowserTab, css, open_blank_tab, wait }
import ./helpers/player { begin, follow_hints }
import ./helpers/reading { scene }
import ./helpers/songs_dialog { choose }
import ./helpers/written_songs { open_with }

with test_tabs

test "the chord, the block and the Throw button fit on the screen together" {
  (width, height) = each((360, 640), (390, 664), (844, 390), (820, 1180), (1366, 640), (1920, 1080))
  tab = begin()
  tab.resize(width, height)
  expect not tab.overflows_horizontally(css("html"))
  for target in [css(".goal"), scene(), "Throw"] {
    box = tab.bounding_box(target)
    expect box.y >= -1.0 and box.y + box.height <= F64(height) + 1.0
  }
}

fn expect_room_to_hear_and_throw(tab: BrowserTab, width: Int, height: Int) {
  tab.resize(width, height)
  wait(1s)
  for target in ["Hear it", "Throw"] {
    box = tab.bounding_box(target)
    expect box.x >= 0.0 and box.x + box.width <= F64(width)
    expect box.y >= 0.0 and box.y + box.height <= F64(height)
  }

  (name, button) = (tab.bounding_box(css(".goal h2")), tab.bounding_box("Hear it"))
  expect button.x >= name.x + name.width
    and name.y < button.y + button.height / 2.0
    and button.y + button.height / 2.0 < name.y + name.height
}

test "Hear it is beside even the longest chord's name, and leaves Throw on a phone's screen" {
  set_time_limit(120s)
  tab = open_with([("Sharps", "G#sus4 D#m7")])
  choose(tab, "Night Bus")
  follow_hints(tab, 2)
  expect tab.texts(css(".goal h2")) == ["From Dm7 to B♭ major seventh"]
  expect_room_to_hear_and_throw(tab, 390, 800)
  choose(tab, "Sharps")
  for (width, height) in [(390, 800), (360, 640), (390, 664), (844, 390), (1366, 768)] {
    expect_room_to_hear_and_throw(tab, width, height)
  }
}

test "a touch screen's larger buttons leave Throw on the screen too" {
  tab = open_blank_tab()
  tab.add_touch_screen()
  tab.visit("/")
  choose(tab, "Night Bus")
  for (width, height) in [(390, 800), (360, 640)] {
    expect_room_to_hear_and_throw(tab, width, height)
  }
}

// The page clips what spills over its edge, so this goes by where each part is. The goal has no
// title, and is left out since it slides in from the side.
fn expect_fits(tab: BrowserTab, width: F64) {
  for box in tab.bounding_boxes(
    css(":is(.ask, dialog) :is(button, h2, p, input, span, b):not(.goal *)")
  ) {
    expect box.x >= 0.0 and box.x + box.width <= width
  }
}

test "the widest title fits a small phone, wherever it's shown" {
  set_time_limit(120s)
  title = "W".repeat(30)
  tab = open_with([(title[..], "C Am F")])
  tab.resize(320, 568)
  for chords in [2, 1] {
    choose(tab, title)
    follow_hints(tab, chords)
    expect_fits(tab, 320.0)
  }

  expect tab.bounding_box(css(".eyebrow")).height < 25.0
  tab.reload()
  expect not tab.overflows_horizontally("Carry on with {title}")
  for button in ["Songs", "Edit {title}", "Cancel", "Remove {title}"] {
    tab.tap(button)
    expect_fits(tab, 320.0)
  }

  expect not tab.overflows_horizontally(css("dialog.confirm"))
}
