// The buttons for throwing.
import icons { Icon }
import ./aim { Spot }
import ./aiming
import ./forecast { Forecast }
import ./hints
import ./keys
import ./play

pub view Controls() {
  <section class="panel">
    <Forecast/>
    // Each button hands the focus back, so that Space then throws.
    <div class="buttons" on.click={keys.focus_scene()}>
      <Marks/>
      <button
        class.primary={not play.is_out_of_throws}
        disabled={not play.can_throw}
        on.click={aiming.throw()}
      >
        "Throw"
      </button>
      <button aria-pressed={hints.is_on} on.click={hints.toggle()}>
        <Icon name={icons.lightbulb}/>"Hint"
      </button>
      <button
        class.primary={play.is_out_of_throws}
        disabled={not play.can_try_again}
        on.click={play.try_again()}
      >
        <Icon name={icons.undo_2}/>"Try again"
      </button>
    </div>
    if not play.has_thrown and not hints.is_on {
      <p class="coaching">
        <span class="for-mouse">"Point where the arc should peak, and click to throw. "</span>
        <span class="for-touch">"Drag on the block to aim, and then tap Throw. "</span>
        "Stand on another chalk mark for a new angle."
      </p>
    }
    <p class="advice" role="status">{hints.advice}</p>
  </section>
}

view Marks() {
  <div class="segmented" role="group" aria-label="Where to stand">
    <span>"Stand"</span>
    for spot in Spot.all {
      <button
        aria-label="Stand on mark {spot.number()}"
        aria-pressed={spot == aiming.aim.spot}
        on.click={aiming.stand_at(spot)}
      >
        {spot.number()}
      </button>
    }
  </div>
}
