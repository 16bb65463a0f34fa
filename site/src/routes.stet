// Finds a way to the next chord. That gives the player a hint, and shows that every song can be
// won.
import ./block { Block }
import ./chords { Chord }
import ./flight { Flight }
import ./game { Game }
import ./survey { Shot }
import ./window_set { WindowSet }

pub type Route = one(Shot) | two(Shot, Shot)

pub fn Route.first(self) -> Shot {
  match self {
    :one(shot) | :two(shot, _) => shot
  }
}

pub data Puzzle { block: Block, lights: WindowSet, chord: Chord }

fn Puzzle.after(self, shot: Shot) -> Puzzle {
  Puzzle { ..self, lights: @lights.toggled_by(shot.passed) }
}

fn Puzzle.is_solved(self) -> Bool { @chord.matches(@lights.notes(@block)) }

// Prefers one throw to two, and then the pair whose harder throw is easiest. `shots` has the
// easiest first.
pub fn Puzzle.find_route(self, shots: [Shot], throws_left: Int) -> Route? {
  claim match result {
    some(:one(shot)) => throws_left >= 1 and @after(shot).is_solved()
    some(:two(first, second)) => throws_left >= 2 and @after(first).after(second).is_solved()
    none => throws_left < 1 or every shot in shots { not @after(shot).is_solved() }
  }

  // It only offers shots that it was given, and with two throws left it overlooks no pair of them.
  claim match result {
    some(:one(shot)) => shots.has(shot)
    some(:two(first, second)) => shots.has(first) and shots.has(second)
    none => throws_left < 2 or every i in 0..shots.size {
      every j in 0..i { not @after(shots[i]).after(shots[j]).is_solved() }
    }
  }

  if throws_left < 1 { return none }
  if @finishing_shot(shots) is some(shot) { return :one(shot) }
  if throws_left < 2 { return none }
  for i, first in shots {
    if @after(first).finishing_shot(shots[..i]) is some(second) { return :two(first, second) }
  }

  none
}

fn Puzzle.finishing_shot(self, shots: [Shot]) -> Shot? {
  shots.first_where(shot => @after(shot).is_solved())
}

// A hint keeps its word: when a surveyed shot is really thrown, it leaves the lights that the
// puzzle expects, and reaches the chord just when it solves the puzzle.
pub proof fn a_shot_does_as_promised(before: Game, shot: Shot, steps: Size) {
  claim is_reached_as_promised(before, shot, steps)
}

spec fn is_reached_as_promised(before: Game, shot: Shot, steps: Size) -> Bool {
  var game = before
  chord = game.wanted() else return true
  if not game.can_throw() or shot.passed != Flight(game.song.block, shot.aim).passed() {
    return true
  }

  promised = Puzzle { block: game.song.block, lights: game.lights(), chord }.after(shot)
  game.throw(shot.aim)
  game.fly(steps)
  if not game.is_ball_down() { return true }
  is_reached = game.land()
  is_reached == promised.is_solved() and game.lights() == promised.lights
}
