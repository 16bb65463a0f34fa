// The game that's being played.
import ./aim { Aim }
import ./concert
import ./five
import ./flight { step_seconds }
import ./frames { Frames }
import ./game { Game, max_throws }
import ./kept
import ./library
import ./serenade
import ./song_key { same_edition_in }
import ./songs { Song }
import ./voice_leading { lead_to }
import ./window_set { WindowSet }

// A browser allows no sound until the first click, so the windows wait in the dark until then.
pub type Phase = waiting | playing | listening

pub var game = Game(five.all[0])

// This is `game.song`. The game changes at every frame of a flight, and the two live values that
// follow this would otherwise be worked out again each time.
var song_as_opened = five.all[0]

pub var phase = Phase.waiting
pub var has_thrown = false

// How many times a ball has bounced, in all throws. A count for the ball in the air would never
// show its last bounce, since the ball is gone in that same frame.
pub var bounces = 0

// The words that greet a chord, for a moment after it's reached.
pub var cheering: Text? = none

// The windows that sing the chord that's asked for, while the player is hearing it.
var heard: WindowSet? = none

// The open song, for every other file to use. It follows another tab's new title or spelling, but
// its chords are always the game's.
pub live song: Song = same_edition_in(library.all, @song_as_opened) else @song_as_opened

pub live block = @song_as_opened.block
pub live spelling = @song.spelling

// The windows as the player's throws have left them, which is what the next throw starts from.
pub live played_lights = @game.lights()

// The picture and the sound both follow this, and nothing else says what's lit.
pub live shown_lights = match @phase {
  :waiting => WindowSet.empty()
  :playing => @heard else @played_lights
  :listening => concert.beat?.lights else WindowSet.empty()
}

pub live sounding = @shown_lights.notes(@block)

pub live has_begun = @phase != :waiting
pub live is_underway = @has_begun and not @game.is_finished()
pub live can_throw = @has_begun and @game.can_throw()
pub live is_out_of_throws = @game.throws == max_throws
pub live can_try_again = @game.throws > 0 or @game.ball is not none

// How much of the song has been reached, from 0 to 1.
pub live progress = F64(@game.reached.size - 1) / F64(@song.changes())

task pick_up {
  run while not @has_begun

  open(kept.place_or_opening(library.song_to_come_back_to()))
  loop {
    await until same_edition_in(library.all, @song) is none
    open(kept.place_or_opening(@song.latest_in(library.all) else library.song_to_come_back_to()))
  }
}

fn open(take game: Game) {
  cheer.stop()
  concert.stop()
  stop_hearing()
  @cheering = none
  @song_as_opened = game.song
  @game = game
}

// Carries on from the song's place if it's half played, and otherwise begins it.
pub fn start(song: Song) {
  claim never uses Storage.set

  open(kept.place_or_opening(song))
  @phase = :playing
}

pub fn start_over(song: Song) {
  claim never uses Storage.set except [kept.drop_place]

  kept.drop_place(song)
  start(song)
}

// Opens the final screen of a song's latest finish, and plays it.
pub fn listen(song: Song) {
  claim never uses Storage.set

  open(kept.evening_song(song) else return)
  play_back()
}

pub fn throw(aim: Aim) {
  if not @can_throw { return }
  stop_hearing()
  @game.throw(aim)
  @has_thrown = true
}

pub fn try_again() {
  stop_hearing()
  @game.try_again()
}

// Lights the chord that's asked for in place of the game's windows, and leaves the game as it is.
pub action hear() {
  restart if running

  claim never uses Storage.set
  claim Game.throw never called and Game.land never called and Game.try_again never called

  chord = @game.wanted() else return
  @heard = lead_to(chord, @played_lights, @block)
  await sleep(2s)
  @heard = none
}

fn stop_hearing() {
  hear.stop()
  @heard = none
}

task fly {
  run while @game.ball is not none

  var frames = await Frames.start()
  while not @game.is_ball_down() {
    steps = await frames.next_ticks(step_seconds)
    bounces_before = @game.bounces()
    lights_before = @game.lights()
    @game.fly(steps)
    @bounces += @game.bounces() - bounces_before

    // A window that the ball toggles is always seen and heard.
    if @game.lights() != lights_before { stop_hearing() }
  }

  is_first_throw = @game.throws == 0
  if not @game.land() { return }
  library.keep(@game)
  cheer(
    "{@game.last_chord().title(@spelling)}{if is_first_throw { ", in one throw" } else { "" }}!"
  )
}

action cheer(words: Text) {
  restart if running

  @cheering = words
  await sleep(2400ms)
  @cheering = none
  if @game.is_finished() and @phase == :playing { play_back() }
}

pub fn play_back() {
  @phase = :listening
  concert.perform(serenade.arrange(@game))
}
