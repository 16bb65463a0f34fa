// The buttons for throwing, which do all that the pointer and the keys do apart from aiming.
import icons { Icon }
import ./aim { Spot }
import ./aiming
import ./forecast { Forecast }
import ./play

pub view Controls() {
  <section class="panel">
    <Forecast/>
    <div class="buttons">
      <div class="segmented" role="group" aria-label="Where to stand">
        for spot in Spot.all {
          <button
            aria-label="Stand on mark {spot.number()}"
            aria-pressed={spot == aiming.aim.spot}
            on.click={aiming.stand_at(spot)}
          >
            {spot.number()}
          </button>
        }
      </div>
      <button
        class.primary={play.is_out_of_throws}
        disabled={not play.can_try_again}
        on.click={play.try_again()}
      >
        <Icon name={icons.undo_2}/>"Try again"
      </button>
      <button
        class.primary={not play.is_out_of_throws}
        disabled={not play.can_throw}
        on.click={aiming.throw()}
      >
        "Throw"
      </button>
    </div>
  </section>
}
