// Playing with the keyboard.
import widgets/shortcuts { Command }
import ./aim { Spot }
import ./aiming
import ./audio/speaker
import ./geometry { Point }
import ./hearing
import ./hints
import ./play

const coarse_step = 10.0
const fine_step = 2.0

type Move = nudge(Point) | stand(Spot) | hear | hint | try_again | mute

const commands: List<Command<Move>> = arrows(coarse_step, "") + arrows(fine_step, "shift+") + [
  Command { id: :stand(:far_left), label: "Stand on mark 1", keys: "1" },
  Command { id: :stand(:left), label: "Stand on mark 2", keys: "2" },
  Command { id: :stand(:right), label: "Stand on mark 3", keys: "3" },
  Command { id: :stand(:far_right), label: "Stand on mark 4", keys: "4" },
  Command { id: :hear, label: "Hear it", keys: "c" },
  Command { id: :hint, label: "Hint", keys: "h" },
  Command { id: :try_again, label: "Try again", keys: "r" },
  Command { id: :mute, label: "Mute", keys: "m" },
]

fn arrows(step: F64, held: Str) -> List<Command<Move>> {
  [
    Command { id: :nudge(Point { x: -step }), label: "Aim left", keys: "{held}left" },
    Command { id: :nudge(Point { x: step }), label: "Aim right", keys: "{held}right" },
    Command { id: :nudge(Point { y: -step }), label: "Aim higher", keys: "{held}up" },
    Command { id: :nudge(Point { y: step }), label: "Aim lower", keys: "{held}down" },
  ]
}

var listener = shortcuts.Listener()

// Outside a game, only muting applies, and the arrows are left to scroll the page.
live available = commands.filter(command => play.is_underway or command.id == :mute)

pub fn press(event: KeyEvent) {
  if event.target_is_self and play.is_underway { throw(event) }
  match @listener.press(event, @available) else return {
    :nudge(offset) => aiming.nudge(offset)
    _ if event.repeat => return
    :stand(spot) => aiming.stand_at(spot)
    :hear => hearing.start(play.game)
    :hint => hints.toggle()
    :try_again => play.try_again()
    :mute => speaker.toggle_mute()
  }

  if play.is_underway { focus_scene() }
}

// Space and Enter belong to a button that has the focus, so they only throw from the scene, or when
// nothing has it. Shift may still be down from aiming finely.
pub fn throw(event: KeyEvent) {
  keys = shortcuts.keys_of(event) else return
  if keys is not "space" | "enter" | "shift+space" | "shift+enter" { return }
  event.prevent_default()
  if not event.repeat { aiming.throw() }
}

pub fn focus_scene() { Window.focus("courtyard") }
