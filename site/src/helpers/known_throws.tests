// Throws in the first song's block, named for the notes that they pass. Its windows are:
//
//     C5  B4  A4
//     G4  F4  E4
//     C4  D4  B3
//     F3  A3  G3
//
// It opens with G3, E4 and C5 lit, and asks for Am, F, Csus4 and C.
import ../aim { Aim }
import ../game { Game }
import ../routes { Puzzle }
import ../songs { Song }
import ../survey { survey }

pub const past_a_and_g = Aim { spot: :left, x: 480, y: 570 }
pub const past_e_and_f = Aim { spot: :far_right, x: 480, y: 270 }
pub const past_a = Aim { spot: :right, x: 400, y: 600 }
pub const past_high_a = Aim { spot: :far_right, x: 650, y: 40 }
pub const past_g = Aim { spot: :right, x: 680, y: 360 }
pub const past_d = Aim { spot: :right, x: 380, y: 490 }
pub const past_f = Aim { spot: :left, x: 70, y: 550 }
pub const past_nothing = Aim { spot: :far_left, x: 70, y: 400 }

// These finish the song with one throw to each chord.
pub const perfect_throws = [past_a_and_g, past_e_and_f, past_a_and_g, past_e_and_f]

// This one passes A3 on its way up, and again on its way down.
pub const twice_past_a = Aim { spot: :left, x: 395, y: 575 }

// This one is in the second song's block, where it reaches the first chord that's asked for.
pub const to_b_minor = Aim { spot: :far_left, x: 480, y: 320 }

// A whole throw, with no page. Returns true if it reached the chord.
pub fn throw_and_land(edit game: Game, aim: Aim) -> Bool {
  game.throw(aim)
  game.fly(10_000)
  game.land()
}

pub fn finish_by_easiest_routes(song: Song) -> Game { play_easiest_routes(song).0 }

// The finished game, and the throws that it took.
pub fn play_easiest_routes(song: Song) -> (Game, List<Aim>) {
  shots = survey(song.block)
  var game = Game(song), aims = List<Aim>()
  while game.wanted() is some(chord) {
    puzzle = Puzzle { block: song.block, lights: game.lights(), chord }
    route = puzzle.find_route(shots, game.throws_left()) else panic("there's no route")
    aims.push(route.first().aim)
    _ = throw_and_land(edit game, route.first().aim)
  }

  (game, aims)
}

// Places as the browser keeps them: the first song after past_g and past_a, and the second at Bm.
pub const at_a_minor = `{"reached":[{"windows":[2,8,9],"throws":0},{"windows":[1,8,9],"throws":2}]}`

pub const at_b_minor =
  `{"reached":[{"windows":[2,8,11],"throws":0},{"windows":[2,7,11],"throws":1}]}`
