// What the page says once a song's last chord has been reached.
import browser
import icons { Icon }
import worker
import ./audio/recording { record }
import ./concert
import ./five
import ./library
import ./par { fewest_throws }
import ./play
import ./records
import ./serenade
import ./songs { Song }

live song = play.song
live throws = play.game.total_throws()
live fewest = fewest_throws(@song)
live next = library.after(@song)

live tally = "{@song.changes().with_noun("chord change", "chord changes")} in {@throws.with_noun("throw", "throws")}."

live remark = match records.best(@song) {
  _ if @throws == @song.changes() => " That's perfect!"
  some(best) if best < @throws => " Your best is {best}."
  _ if @fewest is some(fewest) and fewest < @throws => " It can be done in {fewest}."
  else => ""
}

action save() {
  skip if running

  name = "{@song.title}.wav"
  block = copy play.block
  beats = serenade.arrange(play.game)
  bytes = await worker.run(() => record(block, beats)) else record(block, beats)
  Files.download(File([Uint8Array(bytes)], name, type: "audio/wav"))
}

pub view Finale(on.next: Song) {
  <section class="panel">
    <h2><small>"Your evening song "</small>{@song.title}</h2>
    <p role="status">"{@tally}{@remark}"</p>
    <div class="buttons">
      <button on.click={if concert.perform.running { concert.stop() } else { play.play_back() }}>
        if concert.perform.running {
          <Icon name={icons.square}/>"Stop"
        } else {
          <Icon name={icons.play}/>"Listen"
        }
      </button>
      <button aria-busy={save.running} on.click={save()}>
        <Icon name={icons.download}/>"Save as audio"
      </button>
      <button class="primary" on.click={on.next(@next else five.all[0])}>
        if @next is none { "Back to the first song" } else { "Next song" }
      </button>
    </div>
  </section>
}
