import test_tabs { BrowserTab, css, wait }
import ./player { begin, finish_first_song }

with test_tabs

// Where a note's bar starts, and how long it is. Each of the five chords is 68 wide.
fn is_drawn(tab: BrowserTab, note: Str, x: Int, y: F64, width: Int) -> Bool {
  tab.count(css(".note[data-note={note}][transform='translate({x} {y})'] rect[width='{width}']"))
    == 1
}

test "the score starts with the opening chord, and names those to come" {
  tab = begin()
  expect tab.texts(css(".symbol")) == ["C", "Am", "F", "Csus4", "C"]
  expect tab.texts(css(".reached .symbol")) == ["C"]
    and tab.texts(css(".current .symbol")) == ["Am"]
  expect tab.texts(css(".note text")) == ["G", "E", "C"]
}

test "the score joins up held notes, stars single throws, and follows the song" {
  set_time_limit(120s)
  tab = begin()
  finish_first_song(tab)
  expect tab.count(css(".note")) == 7
  expect is_drawn(tab, "G3", 4, 117.0, 60) and is_drawn(tab, "G3", 208, 117.0, 128)
  expect is_drawn(tab, "A3", 72, 107.5, 128) and is_drawn(tab, "F4", 140, 60.0, 128)
  expect is_drawn(tab, "E4", 4, 69.5, 128) and is_drawn(tab, "E4", 276, 69.5, 60)
  expect is_drawn(tab, "C5", 4, 22.0, 332)
  expect tab.texts(css(".bar:has(.star) .symbol")) == ["F", "Csus4", "C"]

  tab.click("Listen")
  wait(4500ms)
  expect tab.texts(css(".current .symbol")) == ["F"]
}
