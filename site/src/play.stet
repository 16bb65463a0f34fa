// The game that's being played.
import ./aim { Aim }
import ./flight { steps_a_second }
import ./game { Game, max_throws }
import ./songs { songs }
import ./window_set { WindowSet }

pub var song_number = 0
pub var game = Game(songs[0])

// A browser allows no sound until the first click, so the windows stay dark until then too.
pub var has_begun = false

// The words that greet a chord, for a moment after it's reached.
pub var cheering: Text? = none

pub live block = songs[@song_number].block
pub live lights = if @has_begun { @game.lights() } else { WindowSet.empty() }

pub live sounding = @lights.notes(@block)

// How many times the ball in the air has bounced.
pub live bounces =
  @game.ball.map(ball => ball.flight.bounces.count(step => step <= ball.step)) else 0

pub live can_throw = @has_begun and @game.can_throw()
pub live is_out_of_throws = @game.throws == max_throws
pub live can_try_again = @game.throws > 0 or @game.ball is not none

// How much of the song has been reached, from 0 to 1.
pub live progress = F64(@game.reached.size - 1) / F64(@game.song.changes())

pub fn begin() { @has_begun = true }

pub fn throw(aim: Aim) {
  if @can_throw { @game.throw(aim) }
}

pub fn try_again() { @game.try_again() }

task fly {
  run while @game.ball is not none

  var last_frame = await Window.next_frame()
  var steps_due = 0.0
  while not @game.is_ball_down() {
    now = await Window.next_frame()

    // A hidden tab gets no frames, so a long gap counts as a short one.
    steps_due += min(now - last_frame, 100.0) / 1000.0 * F64(steps_a_second)
    last_frame = now
    steps = steps_due.to_int_clamped(0, steps_a_second)
    steps_due -= F64(steps)
    @game.fly(steps)
  }

  is_first_throw = @game.throws == 0
  if @game.land() {
    cheer("{@game.last_chord().title()}{if is_first_throw { ", in one throw" } else { "" }}!")
  }
}

action cheer(words: Text) {
  restart if running

  @cheering = words
  await sleep(2400ms)
  @cheering = none
}
