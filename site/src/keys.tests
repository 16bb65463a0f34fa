import test_tabs { BrowserTab, becomes_true, css, open_tab, role }
import ./helpers/player { await_landing, begin, finish_in_five_throws }
import ./helpers/reading { is_flying, lit, scene }

with test_tabs

fn is_aimed_at(tab: BrowserTab, x: Int, y: Int) -> Bool {
  (tab.attribute(css(".peak"), "d") else "").starts_with("M {x} {y} ")
}

test "a chord can be reached with the keyboard alone" {
  tab = open_tab("/")
  tab.press("enter")
  expect tab.is_focused(scene()) and not is_flying(tab)
  tab.press("2")
  for _ in 0..15 { tab.press("right") }
  for _ in 0..24 { tab.press("down") }

  expect is_aimed_at(tab, 480, 570)
  tab.press("space")
  await_landing(tab)
  expect lit(tab) == "A3 E4 C5"
}

test "Shift makes the steps small, and the aim stops at the edge" {
  tab = begin()
  tab.press("shift+left")
  tab.press("shift+up")
  expect is_aimed_at(tab, 328, 328)
  for _ in 0..33 { tab.press("up") }

  expect is_aimed_at(tab, 328, 20)
}

test "a key that's held down throws only once, and R tries again" {
  tab = begin()
  tab.key_down("space")
  await_landing(tab)
  tab.key_repeat("space")
  tab.key_up("space")
  expect not is_flying(tab) and tab.is_visible("1 throw left")
  tab.press("r")
  expect tab.is_visible("2 throws left")
}

test "after choosing a song or a mark, Space throws" {
  tab = begin()
  tab.click("Songs")
  tab.click("Play Night Bus")
  tab.press("space")
  expect is_flying(tab)
  await_landing(tab)
  tab.click("Stand on mark 3")
  tab.press("space")
  expect is_flying(tab)
}

test "the game's keys do nothing while a dialog is open" {
  tab = begin()
  tab.click("How to play")
  for key in ["3", "m"] { tab.press(key) }

  tab.press("escape")
  expect tab.texts(css(".chalk.chosen")) == ["1"]
    and tab.attribute("Sound", "aria-pressed") == "true"
  for key in ["3", "m", "h"] { tab.press(key) }

  expect tab.texts(css(".chalk.chosen")) == ["3"]
    and tab.attribute("Sound", "aria-pressed") == "false"
  expect tab.attribute("Hint", "aria-pressed") == "true"
}

test "someone who mutes before they begin can still begin with Enter" {
  tab = open_tab("/")
  tab.press("m")
  tab.press("enter")
  expect lit(tab) == "G3 E4 C5"
}

test "before a song and after it, no shortcut takes the focus from a button" {
  set_time_limit(120s)
  is_finished = each(false, true)
  tab = if is_finished { begin() } else { open_tab("/") }
  if is_finished { finish_in_five_throws(tab) }
  for name in ["Songs", if is_finished { "Next song" } else { "Light the first chord" }] {
    button = role(:button, name)
    for command in commands {
      tab.press_in(button, command.keys)
      expect (command.label, tab.is_focused(button)) == (command.label, true)
    }
  }
}

test "a held arrow goes on aiming, and any other held shortcut acts just once" {
  set_time_limit(120s)
  command = each(commands)
  keys = command.keys.split('+').list()
  tab = begin()
  for key in keys { tab.key_down(key) }

  expect becomes_true(10s, () => not tab.is_visible("Looking for a way…"))
  (screen, peak) = (tab.screen(), tab.attribute(css(".peak"), "d"))
  tab.key_repeat(try keys.last())
  if command.id is :nudge(_) {
    expect tab.attribute(css(".peak"), "d") != peak
  } else {
    expect tab.screen() == screen
  }
}

test "Space and Enter throw, with Shift or without, wherever the focus is but on a button" {
  set_time_limit(120s)
  key = each("space", "enter", "shift+space", "shift+enter")
  tab = begin()
  for place in ["Stand on mark 2", css("h1"), css(".verdict"), css(".forecast"), css(".score")] {
    tab.click(place)
    tab.press(key)
    expect (place, is_flying(tab)) == (place, true)
    tab.press("r")
  }

  tab.press_in(role(:button, "Sound"), key)
  expect not is_flying(tab) and tab.attribute(role(:button, "Sound"), "aria-pressed") == "false"
}
