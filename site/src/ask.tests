import test_tabs { BrowserTab, css, wait }
import ./helpers/known_throws { past_a, past_a_and_g, past_d, past_f, past_g, past_nothing }
import ./helpers/player { begin, let_fly, take_aim, throw }
import ./helpers/reading { is_flying, is_marked, lit, verdict }

with test_tabs

fn chips(tab: BrowserTab, state: Str) -> Text { tab.texts(css(".chips .{state}")).join(" ") }

test "the page asks for a chord, and shows what has to change" {
  tab = begin()
  expect tab.texts(css(".goal h2")) == ["From C to A minor"]
  expect tab.is_visible("Lamplighting · chord 2 of 5") and tab.is_visible("2 throws left")
  expect verdict(tab) == "To reach Am: G is extra. A is missing."
  expect (chips(tab, "held"), chips(tab, "missing"), chips(tab, "extra")) == ("C E", "A", "G")

  // G4 is dark, so it isn't extra. Either A would do.
  expect is_marked(tab, "extra", ["G3"]) and is_marked(tab, "missing", ["A3", "A4"])
}

test "one throw reaches the chord, and the page asks for the next" {
  tab = begin()
  throw(tab, past_a_and_g)
  expect tab.texts(css(".cheer p")) == ["A minor, in one throw!"]
  expect tab.texts(css(".goal h2")) == ["From Am to F major"]
  expect tab.is_visible("Lamplighting · chord 3 of 5") and tab.is_visible("2 throws left")
  expect tab.is_disabled("Try again")
  wait(3s)
  expect tab.count(css(".cheer p")) == 0
}

test "a chord that takes two throws is cheered, after the first says what's still missing" {
  tab = begin()
  throw(tab, past_g)
  expect verdict(tab) == "Not Am yet. A is missing." and tab.is_visible("1 throw left")
  throw(tab, past_a)
  expect tab.texts(css(".cheer p")) == ["A minor!"]
}

test "a failure names the extra and missing notes, and allows no third throw" {
  tab = begin()
  throw(tab, past_d)
  throw(tab, past_f)
  expect verdict(tab) == "That isn't Am. D, F and G are extra. A is missing."
  expect is_marked(tab, "extra", ["D4", "F3", "G3"])
  expect tab.is_visible("0 throws left") and tab.is_disabled("Throw")
  expect tab.is_visible("Both throws are spent. Try again from C.")
  let_fly(tab, past_a)
  expect not is_flying(tab)

  tab.click("Try again")
  expect lit(tab) == "G3 E4 C5" and tab.is_visible("2 throws left")
  expect verdict(tab) == "To reach Am: G is extra. A is missing."
}

test "the forecast says what a throw would leave, and turns gold only for the chord" {
  tab = begin()
  take_aim(tab, past_nothing)
  expect tab.is_visible("This throw passes no windows.")
  take_aim(tab, past_d)
  expect tab.is_visible("This throw leaves C, D, E and G.")
  take_aim(tab, past_a)
  expect tab.is_visible("This throw leaves A, C, E and G: A minor seventh.")
  expect tab.count(css(".matches")) == 0
  take_aim(tab, past_a_and_g)
  expect tab.is_visible("This throw leaves A, C and E: A minor!")
  expect tab.count(css(".aim.matches")) == 1
}

test "after two misses, a button over the roof goes back to the last chord" {
  tab = begin()
  throw(tab, past_d)
  expect tab.count(css(".retry")) == 0
  throw(tab, past_f)
  tab.click("Missed. Back to C")
  expect lit(tab) == "G3 E4 C5" and not is_flying(tab)
}
