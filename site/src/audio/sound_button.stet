// The button that mutes the sound. It has a bar for each note that's humming.
import icons { Icon }
import ../notes { full_name }
import ../play
import ./speaker

pub view SoundButton() {
  <button
    class="ghost"
    aria-label="Sound"
    data-tip={if speaker.is_muted { "Turn the sound on" } else { "Mute" }}
    aria-pressed={not speaker.is_muted}
    on.click={speaker.toggle_mute()}
  >
    <Icon name={if speaker.is_muted { icons.volume_x } else { icons.volume_2 }}/>
    if not speaker.is_muted {
      <span class="meter">
        for note in speaker.humming {
          <i data-note={full_name(note, play.spelling)} style.height="{(note - 44) * 3}%"></i>
        }
      </span>
    }
  </button>
}
