// Where the player stands and aims, and what the pointer does to that.
import ./aim { Aim, Spot }
import ./block { scene_width }
import ./flight { Flight }
import ./geometry { Point }
import ./hints
import ./play

// Below this line, a press chooses a chalk mark and doesn't aim.
const street = 720.0

pub const ring_radius = 20.0

pub var aim = Aim { spot: :far_left, x: 330, y: 330 }

// The pointer that went down in the scene to aim, while it stays down.
var pressed_pointer: Int? = none

// The flight that a throw would have now.
pub live preview = Flight(play.block, @aim)

pub fn stand_at(spot: Spot) { @aim.spot = spot }
pub fn nudge(offset: Point) { @aim = @aim.moved_by(offset) }
pub fn throw() { play.throw(@aim) }

pub fn press(event: PointerEvent) {
  if event.button != 0 { return }
  point = point_of(event)
  if point.y > street {
    stand_at(Spot.nearest(point.x))
  } else {
    @pressed_pointer = event.id
    aim_at(point)
  }
}

// A mouse aims wherever it hovers, but a finger only while it's down.
pub fn move(event: PointerEvent) {
  point = point_of(event)
  if @pressed_pointer == event.id or (not event.touch and point.y <= street) { aim_at(point) }
}

// Lifting a finger doesn't throw, since the finger was hiding the very window that it aimed at.
pub fn release(event: PointerEvent) {
  if @pressed_pointer != event.id { return }
  @pressed_pointer = none
  is_inside = 0.0 <= event.x <= event.width and event.y >= 0.0 and point_of(event).y <= street
  if is_inside and not event.touch { throw() }
}

// The first half of a double click may have taken away a button that was over the scene, so the
// second half is no throw. Only a mouse event says which half it is.
pub fn count_clicks(event: PointerEvent) {
  if event.click_count > 1 { cancel_press() }
}

pub fn cancel_press() { @pressed_pointer = none }

// Anywhere in a hint's ring counts as its very middle.
fn aim_at(point: Point) {
  @aim = match hints.aim {
    some(hint) if hint.spot == @aim.spot and hint.peak().distance_to(point) < ring_radius => hint
    else => Aim.toward(@aim.spot, point)
  }
}

task take_the_hint {
  restart on hints.aim

  if hints.aim is some(hint) { @aim = hint }
}

// The event gives pixels on the screen, and the scene may be drawn at any size.
fn point_of(event: PointerEvent) -> Point {
  Point { x: event.x, y: event.y } * (scene_width / event.width)
}
