// What's shown over the roof, where the player is looking, when a chord is reached or missed.
import icons { Icon }
import ./cheer
import ./keys
import ./play

pub view Banner() {
  <div class="banner">
    <div class="cheer" role="status">
      if cheer.words is some(words) { <p key={words}>{words}</p> }
    </div>
    if play.is_out_of_throws {
      <button class="retry" on.click={go_back()}>
        <Icon name={icons.undo_2}/>"Missed. Back to {play.game.last_chord().symbol(play.spelling)}"
      </button>
    }
  </div>
}

fn go_back() {
  play.try_again()
  keys.focus_scene()
}
