// Shows the player a way to the chord that's asked for.
import worker
import ./aim { Aim }
import ./block { WindowId }
import ./play
import ./routes { Puzzle, Route }
import ./song_key { key_of }
import ./survey { Shot, survey }

// A hint stays on until its chord is reached, so that it can lead through both throws.
pub var is_on = false

// The surveys that have been made so far, by the block's balconies, which are all that a flight
// depends on.
var surveys = Map<List<WindowId>, List<Shot>>()

live is_surveyed = @surveys.has(play.block.balconies)
live route = if @is_on and play.can_throw { find_route() } else { none }

pub live aim: Aim? = @route.map(route => route.first().aim)

pub live advice: Text = match @route {
  _ if not @is_on or not play.can_throw => ""
  _ if not @is_surveyed => "Looking for a way…"
  some(:one(shot)) => "Stand on mark {shot.aim.spot.number()} and aim at the ring."
  some(:two(shot, _)) =>
    "Take two throws. For the first, stand on mark {shot.aim.spot.number()} and aim at the ring."
  none => "No easy throw finishes it from here. Try again."
}

pub fn toggle() { @is_on = not @is_on }

fn find_route() -> Route? {
  puzzle = Puzzle { block: play.block, lights: play.played_lights, chord: try play.game.wanted() }
  puzzle.find_route(try @surveys.get(play.block.balconies), play.game.throws_left())
}

task end_with_the_chord {
  restart on key_of(play.song), play.game.reached.size

  @is_on = false
}

// A survey tries some twenty thousand throws, so it's made on another core if there is one.
task survey_the_block {
  run while @is_on and not @is_surveyed
  restart on play.block.balconies

  block = copy play.block
  shots = await worker.run(() => survey(block)) else survey(block)
  @surveys[block.balconies] = shots
}
