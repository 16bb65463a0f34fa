// What the page says once a song's last chord has been reached.
import icons { Icon }
import ./concert
import ./play

pub view Finale() {
  live game = play.game

  <section class="panel">
    <h2><small>"Your evening song "</small>{@game.song.title}</h2>
    <p>"{@game.song.changes()} chord changes in {@game.total_throws()} throws."</p>
    <div class="buttons">
      <button on.click={if concert.perform.running { concert.stop() } else { play.play_back() }}>
        if concert.perform.running {
          <Icon name={icons.square}/>"Stop"
        } else {
          <Icon name={icons.play}/>"Listen"
        }
      </button>
    </div>
  </section>
}
