// The dialog in which a player writes a song.
import worker
import widgets/dialog
import ./audio/speaker
import ./builder { build }
import ./chart { BadChart, Chart, fewest_chords, most_chords }
import ./library
import ./manuscript { BadTitle, checked_title, longest_title }
import ./shelf
import ./songs { Song }

const no_block =
  "No block could be found that keeps each of these chords within two throws. Try changing one."

pub view Writer(on.save: Song, on.close) {
  var title = ""
  var chords = ""
  var title_problem = ""
  var chords_problem = ""

  action save() {
    skip if running

    typed = copy @chords
    (some(chart), some(_)) = (read_chart(), read_title()) else return
    speaker.switch_on()
    built = (await worker.run(() => build("", chart)) else build("", chart)) else {
      @chords_problem = no_block
      return
    }

    // Another tab may have taken the title meanwhile.
    song = library.add(Song { ..built, title: read_title() else return }, typed)
    await on.save(song)
  }

  fn read_chart() -> Chart? {
    @chords_problem = ""
    Chart.read(@chords) catch problem {
      @chords_problem = explain_chart(problem)
      Window.focus("song-chords")
      return none
    }
  }

  fn read_title() -> Text? {
    @title_problem = ""
    shelf.read_again()
    checked_title(@title, library.all) catch problem {
      @title_problem = explain_title(problem)
      Window.focus("song-title")
      return none
    }
  }

  fn cancel() {
    save.stop()
    on.close()
  }

  // A stray tap outside this kind of dialog doesn't throw away what's been typed.
  <dialog.AlertDialog aria-label="Your song" on.close={cancel()}>
    <h2>"Write a song"</h2>
    <form on.submit={save()}>
      <label>
        "Title"
        <input
          id="song-title"
          autofocus
          autocomplete="off"
          aria-invalid={not @title_problem.is_empty()}
          aria-describedby="title-problem"
          value={edit @title}
        />
      </label>
      if not @title_problem.is_empty() { <p id="title-problem" role="alert">{@title_problem}</p> }
      <label>
        "Chords"
        <input
          id="song-chords"
          autocomplete="off"
          autocapitalize="words"
          autocorrect="off"
          spellcheck="false"
          aria-invalid={not @chords_problem.is_empty()}
          aria-describedby="chords-problem chords-help"
          value={edit @chords}
        />
      </label>
      if not @chords_problem.is_empty() {
        <p id="chords-problem" role="alert">{@chords_problem}</p>
      }
      <p id="chords-help">
        "For example, " <b>"C G Am F"</b> " or " <b>"Bbmaj7 | Gm7 | Csus4 | C7"</b> ". "
        "Write {fewest_chords} to {most_chords} chords. Each is a capital A to G, then perhaps # or b "
        "for a black key, then nothing, m, sus4, 7, maj7 or m7."
      </p>
      <footer>
        <button type="button" on.click={cancel()}>"Cancel"</button>
        <button class="primary" aria-busy={save.running}>"Save"</button>
      </footer>
    </form>
  </dialog.AlertDialog>
}

fn explain_title(problem: BadTitle) -> Text {
  match problem {
    :blank => "Give the song a title."
    :too_long(length) => "That title has {length} characters, and the most is {longest_title}."
    :taken(title) => "There's already a song called “{title}”."
  }
}

fn explain_chart(problem: BadChart) -> Text {
  match problem {
    :not_a_chord(word) => "“{word}” isn't a chord that the block can play."
    :too_few(0) => "Write at least {fewest_chords} chords."
    :too_few(_) =>
      "That's only one chord, and a song needs at least {fewest_chords}. A repeat doesn't count."
    :too_many(count) => "That's {count} chords, and the most is {most_chords}."
  }
}
