// One song being played: the chords reached so far, and the throws at the next one.
import ./aim { Aim }
import ./block { WindowId }
import ./chords { Chord }
import ./flight { Flight }
import ./songs { Song }
import ./window_set { WindowSet }

pub const max_throws = 2

pub type Throws = Int where 0 <= it <= max_throws

// A chord as the player reached it. The opening chord takes no throws.
pub data Voicing { lights: WindowSet, throws: Throws }

// A ball in the air, and how far along its flight it is.
pub data Ball { flight: Flight, step: Int } where 0 <= step <= flight.last_step()

// `settled` is what was lit when the ball last came down, and `throws` counts those that have come
// down since the last chord.
pub type Game {
  pub readonly song: Song,
  pub readonly reached: List<Voicing>,
  pub readonly throws: Throws,
  pub readonly ball: Ball?,
  pub readonly settled: WindowSet,
}
  claim 1 <= @reached.size <= @song.chords.size
  // The chords that count are the song's own, in order, and each took one throw or two.
  claim every i, voicing in @reached { @song.chords[i].matches(voicing.lights.notes(@song.block)) }
  claim @reached[0] == Voicing { lights: @song.opening, throws: 0 }
  claim every i in 1..@reached.size { 1 <= @reached[i].throws <= 2 }
  // Every try starts from the last chord, and there's no third throw.
  claim if @throws == 0 { @settled == @reached[@reached.size - 1].lights }
  claim if @ball is not none { @throws < 2 and @reached.size < @song.chords.size }

pub fn Game.new(take song: Song) -> Game {
  claim identical(result.song, song) and result.reached.size == 1
  claim result.lights() == song.opening and result.can_throw()

  opening = song.opening
  Game {
    song,
    reached: [Voicing { lights: opening, throws: 0 }],
    throws: 0,
    ball: none,
    settled: opening,
  }
}

// The game at the last of these chords, with both throws to use. It's none if they break the song's
// rules.
pub fn Game.resume(song: Song, reached: [Voicing]) -> Game? {
  spec is_playable = 1 <= reached.size <= song.chords.size
    and reached[0] == Voicing { lights: song.opening, throws: 0 }
    and every i in 1..reached.size {
      1 <= reached[i].throws <= 2 and song.chords[i].matches(reached[i].lights.notes(song.block))
    }

  claim (result is not none) == is_playable
  claim if result is some(game) {
    identical(game.song, song) and identical(game.reached, reached) and game.throws_left() == 2
  }

  if reached.size > song.chords.size { return none }
  if try reached.first() != Voicing { lights: song.opening, throws: 0 } { return none }
  for i in 1..reached.size {
    if reached[i].throws == 0 { return none }
    if not song.chords[i].matches(reached[i].lights.notes(song.block)) { return none }
  }

  settled = reached[reached.size - 1].lights
  Game { song, reached, throws: 0, ball: none, settled }
}

// The chord that's asked for, which is none once the song is finished.
pub fn Game.wanted(self) -> Chord? {
  claim if @is_finished() { result is none } else { result == some(@song.chords[@reached.size]) }

  @song.chords.get(@reached.size)
}

pub fn Game.last_chord(self) -> Chord { @song.chords[@reached.size - 1] }
pub fn Game.is_finished(self) -> Bool { @reached.size == @song.chords.size }

pub fn Game.total_throws(self) -> Int {
  // Nobody can beat a perfect score, which is one throw to a chord.
  claim @reached.size - 1 <= result <= 2 * (@reached.size - 1)

  @reached.sum(voicing => Int(voicing.throws))
}

// A ball in the air is a throw that's been used.
pub fn Game.throws_left(self) -> Int {
  // The page and the hints go by this, so it never promises a throw that would be refused.
  claim 0 <= result <= 2
  claim if @ball is none and not @is_finished() { (result > 0) == @can_throw() }
  claim (result == 2) == (@throws == 0 and @ball is none)

  max_throws - @throws - (if @ball is none { 0 } else { 1 })
}

pub fn Game.lights(self) -> WindowSet {
  // Since the ball last came down, the only windows to have changed are those that it has touched.
  claim every window: WindowId {
    (result.has(window) != @settled.has(window))
      == (@ball is some(flying) and flying.flight.has_passed(window, flying.step))
  }

  ball = @ball else return @settled
  @settled.toggled_by(ball.flight.passed_by(ball.step))
}

// How many times the ball in the air has bounced.
pub fn Game.bounces(self) -> Int {
  ball = @ball else return 0
  ball.flight.bounces.count(step => step <= ball.step)
}

pub fn Game.can_throw(self) -> Bool {
  // The player is never refused a first or a second throw at a chord.
  claim result == (@ball is none and @throws <= 1 and @wanted() is not none)

  @ball is none and @throws < max_throws and not @is_finished()
}

// Does nothing unless the player can throw.
pub fn Game.throw(edit self, aim: Aim) {
  claim if old @can_throw() {
    @ball is some(ball) and ball.step == 0 and identical(ball.flight, Flight(@song.block, aim))
  } else {
    identical(self, old self)
  }

  claim @settled == old @settled and @reached == old @reached and @throws == old @throws
  claim identical(@song, old @song)

  if @can_throw() { @ball = Ball { flight: Flight(@song.block, aim), step: 0 } }
}

// Moves the ball along its flight, as far as the end at most.
pub fn Game.fly(edit self, steps: Size) {
  // A window that this throw has toggled stays toggled, however often the ball comes back to it.
  claim every window: WindowId {
    if (old self).is_toggled(window) { @is_toggled(window) }
  }

  claim if old @ball is some(before) {
    @ball is some(after)
      and identical(after.flight, before.flight)
      and after.step == min(before.step + steps, before.flight.last_step())
  } else {
    @ball is none
  }

  // The windows that it has toggled are exactly those that it has touched.
  claim every window: WindowId {
    @is_toggled(window) == (@ball is some(ball) and ball.flight.has_passed(window, ball.step))
  }

  claim @settled == old @settled and @reached == old @reached and @throws == old @throws
  claim identical(@song, old @song)

  if edit @ball is some(ball) { ball.step += min(steps, ball.flight.last_step() - ball.step) }
}

spec fn Game.is_toggled(self, window: WindowId) -> Bool {
  @lights().has(window) != @settled.has(window)
}

pub fn Game.is_ball_down(self) -> Bool {
  // A ball that has flown its whole path is never left hanging there.
  claim if @ball is some(flown) and flown.step >= flown.flight.path.size - 1 { result }

  // A throw isn't judged until the ball has passed every window that it's going to.
  claim if result {
    @ball is some(down) and @lights() == @settled.toggled_by(down.flight.passed())
  }

  @ball is some(ball) and ball.step == ball.flight.last_step()
}

// Ends a throw whose ball has come down, and returns true if it reached the chord. A chord that's
// only brushed in mid-flight doesn't count.
pub fn Game.land(edit self) -> Bool {
  require @is_ball_down()
  claim @ball is none and @lights() == old @lights() and identical(@song, old @song)
  claim result == (old @wanted() is some(chord) and chord.matches(@lights().notes(@song.block)))
  claim if result {
    @throws == 0
      and @reached == old @reached + [Voicing { lights: @lights(), throws: old @throws + 1 }]
  } else {
    @throws == old @throws + 1 and @reached == old @reached
  }

  lights = @lights()
  is_reached = @song.chords[@reached.size].matches(lights.notes(@song.block))
  @ball = none
  @settled = lights
  @throws += 1
  if is_reached {
    @reached.push(Voicing { lights, throws: @throws })
    @throws = 0
  }

  is_reached
}

// Goes back to the last chord that was reached, with both throws to use again.
pub fn Game.try_again(edit self) {
  claim @reached == old @reached and @lights() == @reached[@reached.size - 1].lights
  claim @ball is none and @throws_left() == 2 and identical(@song, old @song)
  claim @can_throw() or @is_finished()

  @ball = none
  @settled = @reached[@reached.size - 1].lights
  @throws = 0
}
