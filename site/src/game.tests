import ./five
import ./flight { touches }
import ./helpers/known_throws {
  past_a, past_a_and_g, past_d, past_e_and_f, past_g, past_nothing, perfect_throws, throw_and_land,
  twice_past_a,
}
import ./notes { full_name, usual }

fn sounding(game: Game) -> Text {
  game.lights().notes(game.song.block).sorted().map(note => full_name(note, usual)).join(" ")
}

test "one throw can reach a chord" {
  var game = Game(five.all[0])
  expect sounding(game) == "G3 E4 C5" and game.wanted()?.symbol(usual) == "Am"
  expect throw_and_land(edit game, past_a_and_g)
  expect sounding(game) == "A3 E4 C5" and game.wanted()?.symbol(usual) == "F"
  expect game.total_throws() == 1
}

test "two throws can reach a chord" {
  var game = Game(five.all[0])
  expect not throw_and_land(edit game, past_g)
  expect sounding(game) == "E4 C5"
  expect throw_and_land(edit game, past_a)
  expect game.total_throws() == 2 and game.throws == 0
}

test "after two misses, the only way on is to try again from the last chord" {
  var game = Game(five.all[0])
  expect throw_and_land(edit game, past_a_and_g)
  expect not throw_and_land(edit game, past_d) and not throw_and_land(edit game, past_nothing)
  game.throw(past_e_and_f)
  expect game.ball is none and sounding(game) == "A3 D4 E4 C5"
  game.try_again()
  expect sounding(game) == "A3 E4 C5" and game.can_throw() and game.total_throws() == 1
}

test "a chord that's only brushed in mid-flight doesn't count" {
  var game = Game(five.all[0])
  expect not throw_and_land(edit game, past_g)
  game.throw(Aim { spot: :left, x: 480, y: 570 })
  while sounding(game) != "A3 E4 C5" { game.fly(1) }

  game.fly(10_000)
  expect not game.land() and sounding(game) == "G3 A3 E4 C5"
}

test "a ball that comes back to a window doesn't toggle it back" {
  var game = Game(five.all[0])
  path = Flight(game.song.block, twice_past_a).path
  visits = path.map(point => if touches(point, 1) { "A" } else { " " }).join("").words().list()
  expect visits.size == 2
  expect not throw_and_land(edit game, twice_past_a)
  expect sounding(game) == "G3 A3 E4 C5"
}

test "a bounce counts from the step at which it happens, and so does the one that ends the flight" {
  var game = Game(five.all[0])
  game.throw(Aim { spot: :right, x: 520, y: 30 })
  game.fly(273)
  expect game.bounces() == 0
  game.fly(1)
  expect game.bounces() == 1
  game.fly(10_000)
  expect game.bounces() == 5
}

test "the song ends with its last chord" {
  var game = Game(five.all[0])
  for aim in perfect_throws { expect throw_and_land(edit game, aim) }

  expect game.is_finished() and game.wanted() is none and not game.can_throw()
  expect sounding(game) == "G3 E4 C5" and game.total_throws() == 4
}

test "a throw toggles just what it touches, once each, at any frame rate" (aim: Aim, pace: u8) {
  var game = Game(each(five.all))
  game.throw(aim)
  var toggles = [0; 12]
  while not game.is_ball_down() {
    before = game.lights()
    game.fly(1 + Int(pace))
    for window in game.lights().toggled_by(before).list() { toggles[window] += 1 }
  }

  path = Flight(game.song.block, aim).path
  for window in 0..12 {
    expect toggles[window] == (if path.any(point => touches(point, window)) { 1 } else { 0 })
  }
}
