// The game that's being played, and the windows that are shown lit for it.
import ./aim { Aim }
import ./concert
import ./five
import ./game { Game, max_throws }
import ./hearing
import ./library
import ./serenade
import ./song_key { same_edition_in }
import ./songs { Song }
import ./window_set { WindowSet }

// A browser allows no sound until the first click, so the windows wait in the dark until then.
pub type Phase = waiting | playing | listening

pub var game = Game(five.all[0])

// This is `game.song`. The game changes at every frame of a flight, and the two live values that
// follow this would otherwise be worked out again each time.
var song_as_opened = five.all[0]

pub var phase = Phase.waiting
pub var has_thrown = false

// The open song, for every other file to use. It follows another tab's new title or spelling, but
// its chords are always the game's.
pub live song: Song = same_edition_in(library.all, @song_as_opened) else @song_as_opened
pub live spelling = @song.spelling

// The block that the ball flies in, whatever has been stored since.
pub live block = @song_as_opened.block

// The windows as the player's throws have left them, which is what the next throw starts from.
pub live played_lights = @game.lights()

// The picture and the sound both follow this, and nothing else says what's lit.
pub live shown_lights = match @phase {
  :waiting => WindowSet.empty()
  :playing => hearing.lights else @played_lights
  :listening => concert.beat?.lights else WindowSet.empty()
}

pub live sounding = @shown_lights.notes(@block)

pub live has_begun = @phase != :waiting
pub live is_underway = @has_begun and not @game.is_finished()
pub live can_throw = @has_begun and @game.can_throw()
pub live is_out_of_throws = @game.throws == max_throws
pub live can_try_again = @game.throws > 0 or @game.ball is not none

// How much of the song has been reached, from 0 to 1.
pub live progress = F64(@game.reached.size - 1) / F64(@song.changes())

pub fn set_game(take game: Game) {
  @song_as_opened = game.song
  @game = game
}

pub fn begin() { @phase = :playing }

pub fn throw(aim: Aim) {
  if not @can_throw { return }
  hearing.stop()
  @game.throw(aim)
  @has_thrown = true
}

pub fn fly(steps: Size) { @game.fly(steps) }

// Returns true if the ball reached the chord.
pub fn land() -> Bool { @game.land() }

pub fn try_again() {
  hearing.stop()
  @game.try_again()
}

pub fn play_back() {
  @phase = :listening
  concert.perform(serenade.arrange(@game))
}
