// The dialog in which a player writes a song, or edits one.
import worker
import widgets/dialog
import ./audio/speaker
import ./builder { build }
import ./chart { fewest_chords, most_chords }
import ./draft { Checked, Draft, Problems }
import ./kept
import ./library
import ./songs { Song }

const no_block =
  "No block could be found that keeps each of these chords within two throws. Try changing one."

// `original` is the song to edit, or none to write a new one.
pub view Writer(original: Song?, on.save: Song, on.close) {
  var problems = Problems {}

  action save(draft: Draft) {
    skip if running

    checked = check(draft) else return
    speaker.switch_on()
    found = await song_for(draft, checked) catch problems {
      @problems = problems
      return
    }

    song = found else return

    // During that wait, another tab may have taken the title, or renamed or removed the song.
    now = check(draft) else return
    await on.save(library.save(Song { ..song, title: now.title }, checked.typed, now.replaces))
  }

  // Shows any problems, and puts the focus on the first field that has one.
  fn check(draft: Draft) -> Checked? {
    @problems = Problems {}
    draft.check(library.newest()) catch problems {
      @problems = problems
      Window.focus(if problems.title is none { "song-chords" } else { "song-title" })
      return none
    }
  }

  fn cancel() {
    save.stop()
    on.close()
  }

  // A stray tap outside this kind of dialog doesn't throw away what's been typed.
  <dialog.AlertDialog aria-label="Your song" on.close={cancel()}>
    <h2>
      if original is none { "Write a song" } else { "Edit your song" }
    </h2>
    <SongForm
      original={original}
      problems={@problems}
      is_saving={save.running}
      on.save={save(value)}
      on.cancel={cancel()}
    />
  </dialog.AlertDialog>
}

// The same chords keep their block, and new ones get a new block. It's none if the player would
// rather keep the old chords.
fn song_for(draft: Draft, checked: Checked) -> Song? {
  (title, chart) = (checked.title, checked.chart)
  if checked.replaces is some(replaced) and replaced.chords == chart.chords {
    return Song { ..replaced, title, spelling: chart.spelling }
  }

  built = await worker.run(() => build(title, chart)) else build(title, chart)
  if built is none { fail Problems { chords: no_block } }
  if draft.replaces(library.all) is some(replaced) and kept.has_anything(replaced) {
    if not await agrees_to_start_afresh(replaced) { return none }
  }

  built
}

fn agrees_to_start_afresh(song: Song) -> Bool {
  await dialog.confirm(
    "Change the chords of {song.title}?",
    detail: "It gets a new block, and loses its place, its best score and its evening song.",
    accept: "Change the chords",
    decline: "Keep them",
    is_destructive: true,
  )
}

view SongForm(original: Song?, problems: Problems, is_saving: Bool, on.save: Draft, on.cancel) {
  var draft = Draft(original)

  <form on.submit={on.save(@draft)}>
    <label>
      "Title"
      <input
        id="song-title"
        autofocus
        autocomplete="off"
        aria-invalid={problems.title is not none}
        aria-describedby="title-problem"
        readonly={is_saving}
        value={edit @draft.title}
      />
    </label>
    if problems.title is some(problem) { <p id="title-problem" role="alert">{problem}</p> }
    <label>
      "Chords"
      <input
        id="song-chords"
        autocomplete="off"
        autocapitalize="words"
        autocorrect="off"
        spellcheck="false"
        aria-invalid={problems.chords is not none}
        aria-describedby="chords-problem chords-help"
        readonly={is_saving}
        value={edit @draft.chords}
      />
    </label>
    if problems.chords is some(problem) {
      <p id="chords-problem" role="alert">{problem}</p>
    }
    <p id="chords-help">
      "For example, " <b>"C G Am F"</b> " or " <b>"Bbmaj7 | Gm7 | Csus4 | C7"</b> ". "
      "Write {fewest_chords} to {most_chords} chords. Each is a capital A to G, then perhaps # or b "
      "for a black key, then nothing, m, sus4, 7, maj7 or m7."
    </p>
    <footer>
      <button type="button" on.click={on.cancel()}>"Cancel"</button>
      <button class="primary" aria-busy={is_saving}>"Save"</button>
    </footer>
  </form>
}
