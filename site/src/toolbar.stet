// The buttons beside the title, and the dialogs that they open.
import icons { Icon }
import ./audio/sound_button { SoundButton }
import ./help { Help }
import ./songbook { Choice, Songbook }

pub view Toolbar(on.choose: Choice) {
  var shows_songs = false
  var shows_help = false

  <div class="tools">
    <button class="ghost icon" aria-label="Songs" data-tip="Songs" on.click={@shows_songs = true}>
      <Icon name={icons.list_music}/>
    </button>
    <button
      class="ghost icon"
      aria-label="How to play"
      data-tip="How to play"
      on.click={@shows_help = true}
    >
      <Icon name={icons.circle_question_mark}/>
    </button>
    <SoundButton/>
    if @shows_songs {
      <Songbook
        on.choose={
          @shows_songs = false
          on.choose(value)
        }
        on.close={@shows_songs = false}
      />
    }
    if @shows_help { <Help on.close={@shows_help = false}/> }
  </div>
}
