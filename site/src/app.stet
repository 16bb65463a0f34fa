import widgets/dialog
import widgets/toasts
import widgets/tooltips
import ./ask { Ask }
import ./audio/speaker
import ./banner { Banner }
import ./choosing
import ./controls { Controls }
import ./finale { Finale }
import ./kept
import ./keys
import ./library
import ./play
import ./scene/scene { Scene }
import ./score { Score }
import ./songbook { Choice }
import ./songs { Song }
import ./toolbar { Toolbar }

// A song is only ever removed once the player has agreed.
claim before library.remove(_) { dialog.confirm returned true }

view Page() {
  <main class="dark" on.keydown={keys.press(event)}>
    <header>
      <h1>"Chords Across the Courtyard"</h1>
      <Toolbar on.choose={choose(value)}/>
    </header>
    <div class="ask">
      if not play.has_begun {
        <Welcome/>
      } else if play.game.wanted() is some(chord) {
        <Ask chord={chord}/>
      } else {
        <Finale on.next={start(value)}/>
      }
    </div>
    <div class="stage" role="presentation" on.click={if not play.has_begun { start(play.song) }}>
      <Scene/>
      <Banner/>
    </div>
    if play.is_underway { <div class="controls"><Controls/></div> }
    if play.has_begun { <div class="score"><Score/></div> }
    <dialog.ConfirmDialog/>
    <toasts.ToastList/>
    <tooltips.Tooltips/>
  </main>
}

fn start(song: Song) { choose(:play(song)) }

fn choose(choice: Choice) {
  speaker.switch_on()
  match choice {
    :play(song) => choosing.start(song)
    :start_over(song) => choosing.start_over(song)
    :listen(song) => choosing.listen(song)
  }

  keys.focus_scene()
}

view Welcome() {
  <section class="panel">
    <p>
      "Every window holds one note, and the higher floors sing higher. Throw the ball past a "
      "dark window and it begins to hum. Pass a lit one and it falls silent."
    </p>
    <p>"Carry each chord into the next in one or two throws, and the block will sing them back."</p>
    <button class="primary" autofocus on.click={start(play.song)}>
      if kept.place(play.song) is none {
        "Light the first chord"
      } else {
        "Carry on with {play.song.title}"
      }
    </button>
  </section>
}
