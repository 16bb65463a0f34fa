// The dialog in which a song is chosen.
import widgets/dialog
import ./records
import ./songs { Song, songs }

pub view Songbook(on.choose: Int, on.close) {
  <dialog.Dialog aria-label="Songs" on.close={on.close()}>
    <h2>"Songs"</h2>
    <ol>
      for number, song in songs key number {
        <li>
          <button class="plain" aria-label="Play {song.title}" on.click={on.choose(number)}>
            <b>{song.title}</b>
            <span class="best">{describe_best(song)}</span>
            <small>{song.chords.map(chord => chord.symbol()).join(" · ")}</small>
          </button>
        </li>
      }
    </ol>
    <footer><button on.click={on.close()}>"Close"</button></footer>
  </dialog.Dialog>
}

fn describe_best(song: Song) -> Text {
  throws = records.best(song) else return ""
  if throws == song.changes() { "★ Perfect" } else { "Best: {throws} throws" }
}
