// A player's song as the browser keeps it. What comes back may have been damaged or written by
// hand, so it only becomes a song by passing the rules that a new one has to.
import json { Json }
import unicode
import ./block { Block, WindowId }
import ./builder { checked_song, is_fit }
import ./chart { Chart }
import ./five
import ./notes { Note }
import ./songs { Own, Song, Uuid }

pub const longest_title = 30

pub type BadTitle = blank | too_long(Int) | taken(Text)

// Returns the title trimmed. It has to differ from the `others`' titles, unless it's the one that
// the song `already_has`.
pub fn checked_title(typed: Str, others: [Song], already_has: Text? = none) -> Text {
  title = unicode.trim(typed)
  length = unicode.grapheme_count(title)
  if length == 0 { fail BadTitle.blank }
  if length > longest_title { fail BadTitle.too_long(length) }
  if title == already_has { return title }
  key = unicode.name_key(title)
  if others.first_where(other => unicode.name_key(other.title) == key) is some(namesake) {
    fail BadTitle.taken(namesake.title)
  }

  title
}

data Manuscript {
  title: Text,
  chords: Text,
  position: u32,
  edition: Uuid,
  notes: List<Note>,
  balconies: List<WindowId>,
}

Manuscript is Json { is_saved = true }

pub fn write(song: Song, own: Own) -> Text {
  json.encode(Manuscript {
    title: song.title,
    chords: own.typed,
    position: own.position,
    edition: own.edition,
    notes: song.block.notes,
    balconies: song.block.balconies,
  })
}

fn read(id: Str, text: Str) -> Song? {
  claim if result is some(found) { is_fit(found) and found.id() == id }

  kept = try json.try_decode<Manuscript>(text)
  title = checked_title(kept.title, []) catch _ { return none }
  chart = Chart.read(kept.chords) catch _ { return none }
  song = try checked_song(title, chart, try Block.checked(kept.notes, kept.balconies))
  own = Own {
    id: try Uuid.of(id),
    position: kept.position,
    edition: kept.edition,
    typed: kept.chords,
  }

  Song { ..song, own }
}

// Tabs that write at the same moment may give two songs one position, and all agree on their order.
pub fn age(song: Song) -> (Int, Text) {
  own = song.own else return (-1, "")
  (own.position, own.id)
}

// The five, and then the songs in these texts, oldest first. Each text is under its song's id.
pub fn all_songs(texts: Map<Text, Text>) -> List<Song> {
  // Whatever has been stored, the five come first as they are, and every other song is fit to play.
  claim result.size >= five.all.size and every i, listed in result {
    if i < five.all.size { identical(listed, five.all[i]) } else { is_fit(listed) }
  }

  // A song that can be read is listed, whatever else has been stored.
  claim every id, text in texts {
    if read(id, text) is some(song) { result.has(song) }
  }

  var written = List<Song>()
  for id, text in texts {
    invariant every found in written { is_fit(found) }
    invariant every done, its_text in texts {
      if not _rest.has(done) and read(done, its_text) is some(song) { written.has(song) }
    }

    written.push(read(id, text) else continue)
  }

  five.all + written.sorted_by(song => age(song))
}
