// The dialog in which a song is chosen.
import icons { Icon }
import widgets/dialog
import ./five
import ./kept
import ./library
import ./play
import ./records
import ./songs { Song }
import ./writer { Writer }

pub type Choice = play(Song) | start_over(Song) | listen(Song)

pub view Songbook(on.choose: Choice, on.close) {
  var is_writing = false
  var editing: Song? = none

  fn write(song: Song?) {
    @editing = song
    @is_writing = true
  }

  action remove(song: Song) {
    skip if running

    detail = "Its place, its best score and its evening song go with it."
    if not await dialog.confirm(
      "Remove {song.title}?",
      detail: detail,
      accept: "Remove",
      is_destructive: true,
    ) {
      return
    }

    was_open = song.id() == play.song.id()
    library.remove(song)
    if was_open { await on.choose(:play(five.all[0])) } else { Window.focus("write") }
  }

  <dialog.Dialog aria-label="Songs" on.close={on.close()}>
    <h2>"Songs"</h2>
    <ol>
      for song in library.all key song.id() {
        <Entry
          song={song}
          on.choose={on.choose(value)}
          on.revise={write(song)}
          on.remove={remove(song)}
        />
      }
    </ol>
    <footer>
      <button id="write" on.click={write(none)}>
        <Icon name={icons.pencil}/>"Write a song"
      </button>
      <button on.click={on.close()}>"Close"</button>
    </footer>
  </dialog.Dialog>
  if @is_writing {
    <Writer original={@editing} on.save={on.choose(:play(value))} on.close={@is_writing = false}/>
  }
}

view Entry(song: Song, on.choose: Choice, on.revise, on.remove) {
  live is_open = song.id() == play.song.id()
  live place = kept.place(song)
  live can_listen = kept.evening_song(song) is not none
  live can_edit = not five.has(song)

  <li class.open={@is_open}>
    <button
      class="plain song"
      aria-label="Play {song.title}"
      aria-current={@is_open}
      on.click={on.choose(:play(song))}
    >
      <span class="title">
        <b>{song.title}</b>
        if @is_open { <span class="now">"Open now"</span> }
      </span>
      <span class="best">{describe_best(song)}</span>
      <small>{song.chords.map(chord => chord.symbol(song.spelling)).join(" · ")}</small>
    </button>
    if @place is not none or @can_listen or @can_edit {
      <div class="kept">
        if @place is some(place) {
          <span class="place">"At chord {place.reached.size + 1} of {song.chords.size}"</span>
        }
        <div class="actions">
          if @place is not none {
            <button
              class="small"
              aria-label="Start over in {song.title}"
              on.click={on.choose(:start_over(song))}
            >
              "Start over"
            </button>
          }
          if @can_listen {
            <button
              class="small"
              aria-label="Listen to {song.title}"
              on.click={on.choose(:listen(song))}
            >
              "Listen"
            </button>
          }
          if @can_edit {
            <button class="small" aria-label="Edit {song.title}" on.click={on.revise()}>
              "Edit"
            </button>
            <button class="small" aria-label="Remove {song.title}" on.click={on.remove()}>
              "Remove"
            </button>
          }
        </div>
      </div>
    }
  </li>
}

fn describe_best(song: Song) -> Text {
  throws = records.best(song) else return ""
  if throws == song.changes() { "★ Perfect" } else { "Best: {throws} throws" }
}
