// The game that's being played.
import ./game { Game }
import ./songs { songs }
import ./window_set { WindowSet }

pub var song_number = 0
pub var game = Game(songs[0])

// A browser allows no sound until the first click, so the windows stay dark until then too.
pub var has_begun = false

pub live block = songs[@song_number].block
pub live lights = if @has_begun { @game.lights() } else { WindowSet.empty() }

// How much of the song has been reached, from 0 to 1.
pub live progress = F64(@game.reached.size - 1) / F64(@game.song.changes())

pub fn begin() { @has_begun = true }
