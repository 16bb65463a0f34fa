import test_tabs { becomes_true, css, wait }
import ./aim { Aim }
import ./helpers/known_throws { past_a_and_g, past_e_and_f, past_high_a }
import ./helpers/player {
  ask_for_a_hint, await_landing, begin, let_fly, take_aim, throw, throw_as_aimed, throw_each,
}
import ./helpers/reading { has_ring, scene, verdict }
import ./helpers/songs_dialog { choose }

with test_tabs

test "following the hints finishes a song" {
  set_time_limit(120s)
  tab = begin()
  tab.click("Songs")
  tab.click("Play Blue Hour")
  for _ in 0..6 {
    expect not has_ring(tab)
    ask_for_a_hint(tab)
    throw_as_aimed(tab)
  }

  expect tab.is_visible("6 chord changes in 6 throws. That's perfect!")
}

test "a hint leads through both throws, when it takes two" {
  set_time_limit(120s)
  tab = begin()
  throw_each(tab, [past_high_a, past_a_and_g, past_e_and_f])
  ask_for_a_hint(tab)
  expect tab.has_text(css(".advice"), "Take two throws.")
  throw_as_aimed(tab)
  expect has_ring(tab) and not tab.has_text(css(".advice"), "Take two throws.")
  throw_as_aimed(tab)
  expect tab.texts(css(".cheer p")) == ["C suspended!"]
}

test "the hint names the mark that it moves to, and the pointer snaps to its ring" {
  set_time_limit(120s)
  tab = begin()
  ask_for_a_hint(tab)
  mark = tab.texts(css(".chalk.chosen")).join("")
  expect tab.is_visible("Stand on mark {mark} and aim at the ring.")
  x = try (try tab.attribute(css(".ring"), "cx")).to_float()
  y = try (try tab.attribute(css(".ring"), "cy")).to_float()
  line = tab.attribute(css(".aim polyline"), "points")
  tab.point_at(scene(), 100.0, 100.0)
  expect tab.attribute(css(".aim polyline"), "points") != line
  tab.point_at(scene(), x + 9.0, y - 9.0)
  expect tab.attribute(css(".aim polyline"), "points") == line
}

test "after a throw that leaves no way on, the hint says to try again" {
  set_time_limit(120s)
  tab = begin()
  throw(tab, Aim { spot: :far_left, x: 260, y: 150 })
  ask_for_a_hint(tab)
  expect tab.is_visible("No easy throw finishes it from here. Try again.") and not has_ring(tab)
  tab.click("Try again")
  expect has_ring(tab)
}

test "a hint in a second song is worked out for that song's block" {
  set_time_limit(120s)
  tab = begin()
  ask_for_a_hint(tab)
  tab.click("Songs")
  tab.click("Play Last One Up")
  for chord in ["F♯ minor", "B minor"] {
    ask_for_a_hint(tab)
    throw_as_aimed(tab)
    expect tab.texts(css(".cheer p")) == ["{chord}, in one throw!"]
  }
}

test "a hint that was asked for in one song isn't given in the next" {
  set_time_limit(120s)
  tab = begin()
  tab.click("Hint")
  tab.click("Songs")
  tab.click("Play Night Bus")
  wait(1s)
  expect not has_ring(tab) and tab.attribute("Hint", "aria-pressed") == "false"
}

test "a hint that's asked for with both throws spent shows nothing until the player tries again" {
  set_time_limit(120s)
  tab = begin()
  choose(tab, "Blue Hour")
  throw(tab, Aim { spot: :left, x: 250, y: 560 })
  into_silence = Aim { spot: :far_left, x: 300, y: 40 }
  take_aim(tab, into_silence)
  expect tab.is_visible("This throw leaves silence.")
  let_fly(tab, into_silence)
  expect tab.is_visible("There it goes…")
  await_landing(tab)
  expect verdict(tab) == "That isn't C. C, E and G are missing."
  expect tab.is_visible("Both throws are spent. Try again from Am.")

  tab.click("Hint")
  wait(1s)
  expect not has_ring(tab) and tab.texts(css(".advice")).join("") == ""
  tab.click("Try again")
  expect becomes_true(10s, () => has_ring(tab))
  expect tab.is_visible("Stand on mark 1 and aim at the ring.")
}
