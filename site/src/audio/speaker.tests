import test_tabs { BrowserTab, becomes_true, css, open_tab, wait }
import ../helpers/known_throws { past_a_and_g, past_d }
import ../helpers/player { begin, let_fly, throw }
import ../helpers/reading { is_flying, is_humming, lit }

with test_tabs

// The audio thread answers a moment after the page has changed.
fn catches_up(tab: BrowserTab) -> Bool { becomes_true(20ms, () => is_humming(tab, lit(tab))) }

test "nothing hums until the first chord is lit" {
  tab = open_tab("/")
  wait(1s)
  expect is_humming(tab, "")
  tab.click("Light the first chord")
  expect becomes_true(1s, () => is_humming(tab, "G3 E4 C5"))
}

test "the notes that hum are the lit windows, all through a throw and after trying again" {
  set_time_limit(120s)
  tab = begin()
  throw(tab, past_d)
  let_fly(tab, past_a_and_g)
  while is_flying(tab) {
    wait(100ms)
    expect catches_up(tab)
  }

  expect is_humming(tab, "A3 D4 E4 C5")
  tab.click("Try again")
  expect catches_up(tab) and lit(tab) == "G3 E4 C5"
}

test "a throw that's made while muted is heard when the sound comes back" {
  tab = begin()
  tab.click("Sound")
  expect tab.attribute("Sound", "aria-pressed") == "false" and tab.count(css(".meter")) == 0
  throw(tab, past_a_and_g)
  tab.click("Sound")
  expect becomes_true(1s, () => is_humming(tab, "A3 E4 C5"))
}
