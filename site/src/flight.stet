// The ball's flight. It's worked out whole before the ball leaves the hand, so the dotted line that
// the player aims with and the throw that follows can't disagree, whatever the frame rate.
import ./aim { Aim }
import ./block { Block, WindowId, balcony_rect, ground, scene_width, window_count, window_rect }
import ./geometry { Point, Rect }
import ./window_set { WindowSet }

pub const ball_radius = 8.0

const steps_a_second = 120
pub const step_seconds = 1.0 / F64(steps_a_second)
const gravity = 640.0
const pull = Point { y: gravity * step_seconds }
const springiness = 0.72

// A wide screen shows this much beyond the scene's sides, so the ball is followed that far.
const margin = 200.0

// The ball's glow gives out at this bounce, so that it can't rattle on a balcony for ever.
const last_bounce = 5
const max_steps = 10 * steps_a_second

// `path` has the ball's position at each step, and `bounces` the steps at which it hit a balcony.
pub type Flight {
  pub readonly path: List<Point>,
  pub readonly bounces: List<Int>,
  first_touches: List<Int?>,
}
  claim @path.size > 0 and @first_touches.size == window_count
  claim every window: WindowId { @first_touches[window] == first_touch(@path, window) }

pub fn Flight.new(block: Block, aim: Aim) -> Flight {
  // The ball leaves the player's hand, and keeps out of this block's balconies.
  claim result.path[0] == aim.spot.hand()
  claim every point in result.path {
    point == aim.spot.hand() or every window in block.balconies {
      not balcony_rect(window).meets_circle(point, ball_radius)
    }
  }

  (path, bounces) = trace_path(block.balconies.map(window => balcony_rect(window)), aim)
  first_touches = List.filled_by(window_count, window => first_touch(path, window))
  Flight { path, bounces, first_touches }
}

pub fn Flight.last_step(self) -> Int { @path.size - 1 }

// Whether the ball has touched a window by this step. Touching it again changes nothing.
pub fn Flight.has_passed(self, window: WindowId, step: Int) -> Bool {
  claim result == any at in 0..@path.size { at <= step and touches(@path[at], window) }

  @first_touches[window] is some(first) and first <= step
}

pub fn Flight.passed_by(self, step: Int) -> WindowSet {
  WindowSet.matching(window => @has_passed(window, step))
}

// The windows that the ball touches anywhere on its way.
pub fn Flight.passed(self) -> WindowSet {
  claim every window: WindowId {
    result.has(window) == @path.any(point => touches(point, window))
  }

  @passed_by(@last_step())
}

pub fn touches(ball: Point, window: WindowId) -> Bool {
  // A ball whose middle is over the pane touches it, and one that's clear of it on any side
  // doesn't.
  spec pane = window_rect(window)
  claim if pane.left <= ball.x <= pane.right and pane.top <= ball.y <= pane.bottom { result }
  claim if ball.x < pane.left - 9.0 or ball.x > pane.right + 9.0 { not result }
  claim if ball.y < pane.top - 9.0 or ball.y > pane.bottom + 9.0 { not result }

  window_rect(window).meets_circle(ball, ball_radius)
}

fn first_touch(path: [Point], window: WindowId) -> Int? {
  pane = window_rect(window)
  path.find_where(ball => pane.meets_circle(ball, ball_radius))
}

// Where the ball is and how it's moving, while its path is being traced.
data Motion { position: Point, velocity: Point }

// Throws the ball just hard enough to peak where it's aimed, if nothing is in its way.
fn Motion.thrown(aim: Aim) -> Motion {
  hand = aim.spot.hand()
  offset = aim.peak() - hand
  seconds = (-2.0 * offset.y / gravity).sqrt()
  Motion { position: hand, velocity: Point { x: offset.x / seconds, y: -gravity * seconds } }
}

fn Motion.next_position(self) -> Point { @position + (@velocity + pull / 2.0) * step_seconds }

// Moves the ball on by one step, and returns true if it bounced.
fn Motion.step(edit self, balconies: [Rect]) -> Bool {
  next = @next_position()
  if not is_blocked(next, balconies) {
    @position = next
    @velocity += pull
    return false
  }

  // If moving sideways alone would be blocked, the ball has hit the balcony's end.
  turned_back = @velocity * -springiness
  if is_blocked(Point { x: next.x, y: @position.y }, balconies) {
    @velocity.x = turned_back.x
  } else {
    @velocity.y = turned_back.y
  }

  // At a corner that may not get it clear, and then it goes back the way that it came.
  if is_blocked(@next_position(), balconies) { @velocity = turned_back }
  true
}

fn is_blocked(ball: Point, balconies: [Rect]) -> Bool {
  balconies.any(balcony => balcony.meets_circle(ball, ball_radius))
}

fn is_in_courtyard(ball: Point) -> Bool {
  -margin < ball.x < scene_width + margin and ball.y < ground - ball_radius
}

fn trace_path(balconies: [Rect], aim: Aim) -> (List<Point>, List<Int>) {
  claim result.0.first() == aim.spot.hand()
  claim every point in result.0 { point == aim.spot.hand() or not is_blocked(point, balconies) }

  var ball = Motion.thrown(aim)
  var path: List<Point> = [ball.position]
  var bounces = List<Int>()
  for step in 1..=max_steps {
    if ball.step(balconies) { bounces.push(step) }
    path.push(ball.position)
    if bounces.size == last_bounce or not is_in_courtyard(ball.position) { break }
  }

  (path, bounces)
}
