import test_tabs { css, open_tab, wait }
import ./helpers/known_throws { past_a, past_a_and_g, past_d, past_f }
import ./helpers/player { await_landing, begin, let_fly, take_aim, throw_each }
import ./helpers/reading { is_flying, lit, scene }

with test_tabs

test "the aim's line starts at the hand, and outlines the windows that the throw then toggles" {
  tab = begin()
  take_aim(tab, past_a_and_g)
  expect (try tab.attribute(css(".aim polyline"), "points")).starts_with("305.0,736.0 ")
  expect tab.count(css(".passed")) == 2
  expect tab.count(css(`.passed[y="583"]:is([x="367"], [x="557"])`)) == 2
  expect lit(tab) == "G3 E4 C5"
  player.throw(tab, past_a_and_g)
  expect lit(tab) == "A3 E4 C5"
}

test "each window changes as the ball gets to it" {
  tab = begin()
  let_fly(tab, past_a_and_g)
  wait(100ms)
  expect lit(tab) == "G3 E4 C5"
  wait(500ms)
  expect lit(tab) == "A3 G3 E4 C5"
  wait(700ms)
  expect lit(tab) == "A3 E4 C5" and is_flying(tab)
}

test "a click on the dark block begins the game, and doesn't throw" {
  tab = open_tab("/")
  tab.click(scene())
  expect not is_flying(tab) and lit(tab) == "G3 E4 C5"
}

test "a click while the ball is in the air doesn't throw another" {
  tab = begin()
  let_fly(tab, past_d)
  player.throw(tab, past_f)
  expect lit(tab) == "G3 D4 E4 C5" and tab.is_enabled("Throw")
}

test "trying again in mid-flight catches the ball, and the next one flies as usual" {
  tab = begin()
  let_fly(tab, past_a)
  wait(600ms)
  expect lit(tab) == "A3 G3 E4 C5"
  tab.click("Try again")
  expect lit(tab) == "G3 E4 C5" and not is_flying(tab)
  player.throw(tab, past_d)
  expect lit(tab) == "G3 D4 E4 C5"
}

test "a click on the ground walks to the nearest mark, and doesn't throw" {
  tab = begin()
  tab.point_at(scene(), 520.0, 800.0)
  tab.pointer_down()
  tab.pointer_up()
  expect tab.texts(css(".chalk.chosen")) == ["3"] and not is_flying(tab)
  expect tab.attribute("Stand on mark 3", "aria-pressed") == "true"
}

test "a press that's let go outside the scene doesn't throw, and nor does a right click" {
  tab = begin()
  take_aim(tab, past_d)
  tab.pointer_down()
  tab.point_at(scene(), -100.0, 300.0)
  tab.pointer_up()
  tab.right_click(scene())
  expect not is_flying(tab)
}

test "a right click inside the scene doesn't throw, where a left click does" {
  tab = begin()
  take_aim(tab, past_d)
  tab.right_click(scene())
  expect not is_flying(tab)
  let_fly(tab, past_d)
  expect is_flying(tab)
}

test "a finger aims, and the button throws" {
  tab = begin()
  tab.resize(390, 800)
  tab.tap("Stand on mark 3")
  tab.finger_down(scene(), 200.0, 200.0)
  tab.finger_move(scene(), 380.0, 490.0)
  tab.finger_up()
  expect not is_flying(tab)
  tab.tap("Throw")
  await_landing(tab)
  expect lit(tab) == "G3 D4 E4 C5"
}

test "a ball waits in the air while its tab is hidden" {
  tab = begin()
  let_fly(tab, past_d)
  tab.hide()
  wait(1m)
  tab.show()
  wait(50ms)
  expect is_flying(tab) and lit(tab) == "G3 E4 C5"
}

// From mark 2, a peak of (480, 570) is reached after 0.72 seconds. The ball starts on the next
// frame, and covers 12 units in each.
test "the ball is drawn at the top of its arc when it should be there" {
  tab = begin()
  let_fly(tab, past_a_and_g)
  wait(800ms)
  transform = try tab.attribute(css(".ball"), "transform")
  (x, y) = (try (try transform.strip_prefix("translate(")).strip_suffix(")")).cut(' ')
  expect (try x.to_float()).is_near(480.0, 25.0) and (try (try y).to_float()).is_near(570.0, 4.0)
}

test "a double click on the way back from a miss doesn't throw" {
  tab = begin()
  throw_each(tab, [past_d, past_f])
  tab.double_click("Missed. Back to C")
  expect not is_flying(tab) and tab.is_visible("2 throws left")
}

test "a double click on a button that closes a dialog over the block doesn't throw" {
  set_time_limit(120s)
  (dialog, button) = each(("Songs", "Play Night Bus"), ("Songs", "Close"), ("How to play", "Close"))
  tab = begin()
  tab.resize(700, 900)
  tab.click(dialog)
  expect tab.bounding_box(button).overlaps(tab.bounding_box(scene()))
  tab.double_click(button)
  expect not is_flying(tab) and tab.is_visible("2 throws left")
}

test "a double click that begins the game on the dark block doesn't throw" {
  tab = open_tab("/")
  tab.double_click(scene())
  expect not is_flying(tab) and tab.is_visible("2 throws left")
}

test "a double click on the lit block is one throw" {
  tab = begin()
  take_aim(tab, past_d)
  tab.double_click(scene())
  await_landing(tab)
  expect lit(tab) == "G3 D4 E4 C5" and tab.is_visible("1 throw left")
}
