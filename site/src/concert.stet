// Plays the evening song, a beat at a time.
import ./frames { Frames }
import ./serenade { Beat, beat_seconds }

var beats: List<Beat> = []

// How many beats have been played, while the song is playing.
pub var position: Int? = none

pub live beat: Beat? = if @position is some(position) { @beats.get(position) } else { none }

pub action perform(arrangement: List<Beat>) {
  restart if running

  @beats = arrangement
  var frames = await Frames.start()
  var played = 0
  while played < @beats.size {
    @position = played
    played += await frames.next_ticks(beat_seconds)
  }

  @position = none
}

pub fn stop() {
  perform.stop()
  @position = none
}
