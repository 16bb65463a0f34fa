// Greets a chord that's been reached. After the last, the evening song begins as the cheer ends.
import ./play

pub var words: Text? = none

pub action start(is_first_throw: Bool) {
  restart if running

  chord = play.game.last_chord().title(play.spelling)
  @words = if is_first_throw { "{chord}, in one throw!" } else { "{chord}!" }
  await sleep(2400ms)
  @words = none
  if play.game.is_finished() and play.phase == :playing { play.play_back() }
}

pub fn stop() {
  start.stop()
  @words = none
}
