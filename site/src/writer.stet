// The dialog in which a player writes a song, or edits one.
import worker
import widgets/dialog
import ./audio/speaker
import ./builder { build }
import ./chart { BadChart, Chart, fewest_chords, most_chords }
import ./library
import ./manuscript { BadTitle, checked_title, longest_title }
import ./shelf
import ./songs { Song }
import ./kept

const no_block =
  "No block could be found that keeps each of these chords within two throws. Try changing one."

// `editing` is the song as it was when the dialog opened, or none for a new one.
pub view Writer(editing: Song?, on.save: Song, on.close) {
  var title: Text = editing?.title else ""
  var chords: Text = editing?.own?.typed else ""
  var title_problem = ""
  var chords_problem = ""

  // Another tab may edit or remove the song meanwhile. A field that's left alone doesn't undo its
  // edit.
  live earlier: Song? = if editing is some(song) { song.latest_in(library.all) } else { none }
  live new_title: Text = if @title == editing?.title { @earlier?.title else @title } else { @title }
  live new_chords: Text = if @chords == editing?.own?.typed {
    @earlier?.own?.typed else @chords
  } else {
    @chords
  }

  action save() {
    skip if running

    shelf.read_again()
    typed = copy @new_chords
    (some(chart), some(_)) = (read_chart(), read_title()) else return
    speaker.switch_on()
    var song = await song_for(chart) else return

    // Another tab may have taken the title during that wait.
    shelf.read_again()
    song.title = read_title() else return
    saved = match copy @earlier {
      some(earlier) => library.revise(earlier, song, typed)
      none => library.add(song, typed)
    }

    await on.save(saved)
  }

  // It's none if there's no block for these chords, or the player would rather keep the old ones.
  fn song_for(chart: Chart) -> Song? {
    if @earlier is some(earlier) and earlier.chords == chart.chords {
      return Song { ..earlier, spelling: chart.spelling }
    }

    built = await worker.run(() => build("", chart)) else build("", chart)
    if built is none {
      @chords_problem = no_block
    } else if @earlier is some(earlier) and kept.has_anything(earlier) {
      if not await agrees_to_start_afresh(earlier) { return none }
    }

    built
  }

  fn read_chart() -> Chart? {
    @chords_problem = ""
    Chart.read(@new_chords) catch problem {
      @chords_problem = explain_chart(problem)
      Window.focus("song-chords")
      return none
    }
  }

  fn read_title() -> Text? {
    @title_problem = ""
    others = library.all.filter(other => other.id() != editing?.id())
    checked_title(
      @new_title,
      others,
      already_has: @earlier?.title else editing?.title,
    ) catch problem {
      @title_problem = explain_title(problem)
      Window.focus("song-title")
      return none
    }
  }

  fn cancel() {
    save.stop()
    on.close()
  }

  // A stray tap outside this kind of dialog doesn't throw away what's been typed.
  <dialog.AlertDialog aria-label="Your song" on.close={cancel()}>
    <h2>
      if editing is none { "Write a song" } else { "Edit your song" }
    </h2>
    <form on.submit={save()}>
      <label>
        "Title"
        <input
          id="song-title"
          autofocus
          autocomplete="off"
          aria-invalid={not @title_problem.is_empty()}
          aria-describedby="title-problem"
          readonly={save.running}
          value={edit @title}
        />
      </label>
      if not @title_problem.is_empty() { <p id="title-problem" role="alert">{@title_problem}</p> }
      <label>
        "Chords"
        <input
          id="song-chords"
          autocomplete="off"
          autocapitalize="words"
          autocorrect="off"
          spellcheck="false"
          aria-invalid={not @chords_problem.is_empty()}
          aria-describedby="chords-problem chords-help"
          readonly={save.running}
          value={edit @chords}
        />
      </label>
      if not @chords_problem.is_empty() {
        <p id="chords-problem" role="alert">{@chords_problem}</p>
      }
      <p id="chords-help">
        "For example, " <b>"C G Am F"</b> " or " <b>"Bbmaj7 | Gm7 | Csus4 | C7"</b> ". "
        "Write {fewest_chords} to {most_chords} chords. Each is a capital A to G, then perhaps # or b "
        "for a black key, then nothing, m, sus4, 7, maj7 or m7."
      </p>
      <footer>
        <button type="button" on.click={cancel()}>"Cancel"</button>
        <button class="primary" aria-busy={save.running}>"Save"</button>
      </footer>
    </form>
  </dialog.AlertDialog>
}

fn agrees_to_start_afresh(song: Song) -> Bool {
  await dialog.confirm(
    "Change the chords of {song.title}?",
    detail: "It gets a new block, and loses its place, its best score and its evening song.",
    accept: "Change the chords",
    decline: "Keep them",
    is_destructive: true,
  )
}

fn explain_title(problem: BadTitle) -> Text {
  match problem {
    :blank => "Give the song a title."
    :too_long(length) => "That title has {length} characters, and the most is {longest_title}."
    :taken(title) => "There's already a song called “{title}”."
  }
}

fn explain_chart(problem: BadChart) -> Text {
  match problem {
    :not_a_chord(word) => "“{word}” isn't a chord that the block can play."
    :too_few(0) => "Write at least {fewest_chords} chords."
    :too_few(_) =>
      "That's only one chord, and a song needs at least {fewest_chords}. A repeat doesn't count."
    :too_many(count) => "That's {count} chords, and the most is {most_chords}."
  }
}
