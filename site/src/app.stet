import widgets/toasts
import ./ask { Ask }
import ./audio/sound_button { SoundButton }
import ./audio/speaker
import ./controls { Controls }
import ./finale { Finale }
import ./play
import ./scene/scene { Scene }
import ./score { Score }

view Page() {
  <main class="dark">
    <header>
      <h1>"Chords Across the Courtyard"</h1>
      <nav><SoundButton/></nav>
    </header>
    <div class="ask">
      if not play.has_begun {
        <Welcome/>
      } else if play.game.wanted() is some(chord) {
        <Ask chord={chord}/>
      } else {
        <Finale/>
      }
    </div>
    <div class="stage">
      <Scene/>
      <div class="cheer" role="status">
        if play.cheering is some(words) { <p key={words}>{words}</p> }
      </div>
    </div>
    if play.has_begun and not play.game.is_finished() { <div class="controls"><Controls/></div> }
    if play.has_begun { <div class="score"><Score/></div> }
    <toasts.ToastList/>
  </main>
}

fn begin() {
  speaker.switch_on()
  play.begin()
}

view Welcome() {
  <section class="panel">
    <p>
      "Every window holds one note, and the higher floors sing higher. Throw the ball past a "
      "dark window and it begins to hum. Pass a lit one and it falls silent."
    </p>
    <p>"Carry each chord into the next in one or two throws, and the block will sing them back."</p>
    <button class="primary" autofocus on.click={begin()}>"Light the first chord"</button>
  </section>
}
