import test_tabs { becomes_true, css, open_tab }
import ./helpers/known_throws { past_d }
import ./helpers/player { ask_for_a_hint, begin, throw, throw_as_aimed }
import ./helpers/reading { is_humming, lit, verdict }

with test_tabs

test "the windows are dark until the player begins, and then they show the first chord" {
  tab = open_tab("/")
  expect tab.texts(css(".window .name")).join(" ") == "F3 A3 G3 C4 D4 B3 G4 F4 E4 C5 B4 A4"
  expect lit(tab) == ""
  tab.click("Light the first chord")
  expect lit(tab) == "G3 E4 C5"
  expect tab.name_of(css("#courtyard")) == "The courtyard. Lit windows: G3, E4, C5."
}

test "README.md's way to a first chord runs as it's shown" {
  set_time_limit(120s)
  tab = begin()
  expect tab.is_visible("Lamplighting · chord 2 of 5")
  expect becomes_true(1s, () => is_humming(tab, "G3 E4 C5")) and lit(tab) == "G3 E4 C5"
  expect verdict(tab) == "To reach Am: G is extra. A is missing."
  ask_for_a_hint(tab)
  expect tab.is_visible("This throw leaves A, C and E: A minor!")
  throw_as_aimed(tab)
  expect lit(tab) == "A3 E4 C5" and tab.is_visible("A minor, in one throw!")
  expect tab.texts(css(".goal h2")) == ["From Am to F major"]
}

test "each balcony is drawn under its window" {
  tab = open_tab("/")
  expect tab.count(css(".balcony")) == 4
  expect tab.attribute(css(`.window[data-note="B3"]`), "transform") == "translate(590 482)"
  expect tab.count(css(`.balcony[transform="translate(538 515)"]`)) == 1
}

test "the page says how to aim, until the first throw" {
  tab = begin()
  expect tab.has_text(css(".coaching"), "Point where the arc should peak, and click to throw.")
  throw(tab, past_d)
  expect tab.count(css(".coaching")) == 0
}

test "nothing that a player does makes the page panic" {
  set_time_limit(480s)
  begin().run_random_steps(60)
}
