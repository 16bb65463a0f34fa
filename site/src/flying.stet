// Flies the ball that's been thrown, a frame at a time, and lands it.
import ./cheer
import ./flight { step_seconds }
import ./frames { Frames }
import ./hearing
import ./library
import ./play

// How many times a ball has bounced, in all throws. A count for the ball in the air would never
// show its last bounce, since the ball is gone in that same frame.
pub var bounces = 0

task fly {
  run while play.game.ball is not none

  var frames = await Frames.start()
  while not play.game.is_ball_down() {
    steps = await frames.next_ticks(step_seconds)
    bounces_before = play.game.bounces()
    lights_before = play.game.lights()
    play.fly(steps)
    @bounces += play.game.bounces() - bounces_before

    // A window that the ball toggles is always seen and heard.
    if play.game.lights() != lights_before { hearing.stop() }
  }

  is_first_throw = play.game.throws == 0
  if not play.land() { return }
  library.keep(play.game)
  cheer.start(is_first_throw)
}
