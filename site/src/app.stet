import icons { Icon }
import widgets/toasts
import widgets/tooltips
import ./ask { Ask }
import ./audio/sound_button { SoundButton }
import ./audio/speaker
import ./controls { Controls }
import ./finale { Finale }
import ./help { Help }
import ./keys
import ./play
import ./scene/scene { Scene }
import ./score { Score }
import ./songbook { Songbook }

view Page() {
  var shows_songs = false
  var shows_help = false

  <main class="dark" on.keydown={keys.press(event)}>
    <header>
      <h1>"Chords Across the Courtyard"</h1>
      <nav>
        <button
          class="ghost icon"
          aria-label="Songs"
          data-tip="Songs"
          on.click={@shows_songs = true}
        >
          <Icon name={icons.list_music}/>
        </button>
        <button class="ghost icon" aria-label="How to play" data-tip="How to play" on.click={@shows_help = true}>
          <Icon name={icons.circle_question_mark}/>
        </button>
        <SoundButton/>
      </nav>
    </header>
    <div class="ask">
      if not play.has_begun {
        <Welcome/>
      } else if play.game.wanted() is some(chord) {
        <Ask chord={chord}/>
      } else {
        <Finale on.next={start(value)}/>
      }
    </div>
    <div class="stage">
      <Scene/>
      <div class="cheer" role="status">
        if play.cheering is some(words) { <p key={words}>{words}</p> }
      </div>
    </div>
    if play.is_underway { <div class="controls"><Controls/></div> }
    if play.has_begun { <div class="score"><Score/></div> }
    if @shows_songs {
      <Songbook
        on.choose={
          @shows_songs = false
          start(value)
        }
        on.close={@shows_songs = false}
      />
    }
    if @shows_help { <Help on.close={@shows_help = false}/> }
    <toasts.ToastList/>
    <tooltips.Tooltips/>
  </main>
}

fn start(song_number: Int) {
  speaker.switch_on()
  play.start(song_number)
  keys.focus_scene()
}

view Welcome() {
  <section class="panel">
    <p>
      "Every window holds one note, and the higher floors sing higher. Throw the ball past a "
      "dark window and it begins to hum. Pass a lit one and it falls silent."
    </p>
    <p>"Carry each chord into the next in one or two throws, and the block will sing them back."</p>
    <button class="primary" autofocus on.click={start(play.song_number)}>
      "Light the first chord"
    </button>
  </section>
}
