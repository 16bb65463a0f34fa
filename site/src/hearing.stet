// "Hear it", which plays the chord that's asked for by lighting its windows for a moment.
import ./game { Game }
import ./voice_leading { lead_to }
import ./window_set { WindowSet }

// The windows that sing the chord, while the player is hearing it.
pub var lights: WindowSet? = none

// The game is left as it is, and these lights are only shown in place of its own.
pub action start(game: Game) {
  restart if running

  claim never uses Storage.set
  claim Game.throw never called and Game.land never called and Game.try_again never called

  chord = game.wanted() else return
  @lights = lead_to(chord, game.lights(), game.song.block)
  await sleep(2s)
  @lights = none
}

pub fn stop() {
  start.stop()
  @lights = none
}
