import test_tabs { css, open_tab }
import ./helpers/known_throws { past_d }
import ./helpers/player { begin, throw }
import ./helpers/reading { lit }

with test_tabs

test "the windows are dark until the player begins, and then they show the first chord" {
  tab = open_tab("/")
  expect tab.texts(css(".window .name")).join(" ") == "F3 A3 G3 C4 D4 B3 G4 F4 E4 C5 B4 A4"
  expect lit(tab) == ""
  tab.click("Light the first chord")
  expect lit(tab) == "G3 E4 C5"
  expect tab.name_of(css("#courtyard")) == "The courtyard. Lit windows: G3, E4, C5."
}

test "each balcony is drawn under its window" {
  tab = open_tab("/")
  expect tab.count(css(".balcony")) == 4
  expect tab.attribute(css(`.window[data-note="B3"]`), "transform") == "translate(590 482)"
  expect tab.count(css(`.balcony[transform="translate(538 515)"]`)) == 1
}

test "the page says how to aim, until the first throw" {
  tab = begin()
  expect tab.has_text(css(".coaching"), "Point where the arc should peak, and click to throw.")
  throw(tab, past_d)
  expect tab.count(css(".coaching")) == 0
}

test "nothing that a player does makes the page panic" {
  set_time_limit(480s)
  begin().run_random_steps(60)
}
