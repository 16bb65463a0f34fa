// A song's chords as the browser keeps them. What comes back may have been damaged or written by
// hand, so it only becomes a game by passing the game's own rules.
import json { Json }
import ./block { WindowId }
import ./game { Game, Throws, Voicing }
import ./songs { Song }
import ./window_set { WindowSet }

data KeptChord { windows: List<WindowId>, throws: Throws }
data Keepsake { reached: List<KeptChord> }
Keepsake is Json { is_saved = true }

fn Keepsake.voicings(self) -> List<Voicing> {
  @reached.map(chord => Voicing { lights: WindowSet.of(chord.windows), throws: chord.throws })
}

pub fn write(game: Game) -> Text {
  claim json.try_decode<Keepsake>(result) is some(kept) and kept.voicings() == game.reached

  reached = game.reached.map(it => KeptChord { windows: it.lights.list(), throws: it.throws })
  json.encode(Keepsake { reached })
}

fn read(song: Song, text: Str) -> Game? {
  keepsake = try json.try_decode<Keepsake>(text)
  Game.resume(song, keepsake.voicings())
}

pub fn read_place(song: Song, text: Str) -> Game? {
  claim never panics
  claim if result is some(place) {
    identical(place.song, song) and 2 <= place.reached.size < song.chords.size
  }

  game = try read(song, text)
  if game.reached.size > 1 and not game.is_finished() { game } else { none }
}

pub fn read_evening_song(song: Song, text: Str) -> Game? {
  claim never panics
  claim if result is some(whole) {
    identical(whole.song, song) and whole.reached.size == song.chords.size
  }

  game = try read(song, text)
  if game.is_finished() { game } else { none }
}

// A song comes back exactly as it was left at its last chord, whatever was thrown since.
pub proof fn comes_back_as_left(left: Game) {
  spec place = read_place(left.song, write(left))
  spec evening_song = read_evening_song(left.song, write(left))
  claim if 2 <= left.reached.size < left.song.chords.size {
    place is some(game) and is_at_last_chord(game, left)
  }

  claim if left.is_finished() { evening_song is some(game) and is_at_last_chord(game, left) }
}

spec fn is_at_last_chord(game: Game, left: Game) -> Bool {
  identical(game.song, left.song)
    and game.reached == left.reached
    and game.throws == 0
    and game.ball is none
    and game.lights() == left.reached[left.reached.size - 1].lights
}
