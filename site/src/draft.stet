// What a player has typed for a song, and whether it can be saved.
import ./chart { BadChart, Chart, fewest_chords, most_chords }
import ./manuscript { BadTitle, checked_title, longest_title }
import ./songs { Song }

// `original` is the song as it was when the editing began, or none for a new one.
pub data Draft { original: Song?, title: Text, chords: Text }

pub fn Draft.new(original: Song?) -> Draft {
  Draft { original, title: original?.title else "", chords: original?.own?.typed else "" }
}

// The song that saving would replace, as another tab may have left it. It's none for a new song,
// and for one that's been removed.
pub fn Draft.replaces(self, songs: [Song]) -> Song? { (try @original).latest_in(songs) }

// A draft that can be saved. `chart` was read from the chords as they were `typed`.
pub data Checked { title: Text, typed: Text, chart: Chart, replaces: Song? }

// What's wrong with each field, in a player's words.
pub data Problems { title: Text? = none, chords: Text? = none }

// Checks both fields against the songs as they are now, and fails with the Problems of both.
pub fn Draft.check(self, songs: [Song]) -> Checked {
  replaces = @replaces(songs)
  wanted_title = merged(@title, @original?.title, replaces?.title)
  typed = merged(@chords, @original?.own?.typed, replaces?.own?.typed)
  others = songs.filter(other => other.id() != @original?.id())
  already_has = replaces?.title else @original?.title

  var problems = Problems {}
  title: Text? = checked_title(wanted_title, others, already_has: already_has) catch problem {
    problems.title = explain_title(problem)
    none
  }

  chart: Chart? = Chart.read(typed) catch problem {
    problems.chords = explain_chart(problem)
    none
  }

  Checked { title: title else fail problems, typed, chart: chart else fail problems, replaces }
}

// A field that's left as it `was` doesn't undo another tab's change to it.
fn merged(field: Text, was: Text?, is_now: Text?) -> Text {
  if field == was { is_now else field } else { field }
}

fn explain_title(problem: BadTitle) -> Text {
  match problem {
    :blank => "Give the song a title."
    :too_long(length) => "That title has {length} characters, and the most is {longest_title}."
    :taken(title) => "There's already a song called “{title}”."
  }
}

fn explain_chart(problem: BadChart) -> Text {
  match problem {
    :not_a_chord(word) => "“{word}” isn't a chord that the block can play."
    :too_few(0) => "Write at least {fewest_chords} chords."
    :too_few(_) =>
      "That's only one chord, and a song needs at least {fewest_chords}. A repeat doesn't count."
    :too_many(count) => "That's {count} chords, and the most is {most_chords}."
  }
}
