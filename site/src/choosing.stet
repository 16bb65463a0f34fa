// The ways that a song comes to be open: as the page loads, or by the player's choice.
import ./cheer
import ./concert
import ./game { Game }
import ./hearing
import ./kept
import ./library
import ./play
import ./song_key { same_edition_in }
import ./songs { Song }

// Until the player begins, another tab may remove the song that's waiting, or change its chords.
task pick_up {
  run while not play.has_begun

  open(kept.place_or_opening(library.song_to_come_back_to()))
  loop {
    await until same_edition_in(library.all, play.song) is none
    next = play.song.latest_in(library.all) else library.song_to_come_back_to()
    open(kept.place_or_opening(next))
  }
}

// Carries on from the song's place if it's half played, and otherwise begins it.
pub fn start(song: Song) {
  claim never uses Storage.set

  open(kept.place_or_opening(song))
  play.begin()
}

pub fn start_over(song: Song) {
  claim never uses Storage.set except [kept.drop_place]

  kept.drop_place(song)
  start(song)
}

// Opens the final screen of a song's latest finish, and plays it.
pub fn listen(song: Song) {
  claim never uses Storage.set

  open(kept.evening_song(song) else return)
  play.play_back()
}

// Nothing of the last song goes on into this one.
fn open(take game: Game) {
  cheer.stop()
  concert.stop()
  hearing.stop()
  play.set_game(game)
}
