import ./aim { Spot }
import ./block { window_center }
import ./five
import ./notes { Note }

const scale: [Note; 12] = [48, 50, 52, 53, 55, 57, 59, 60, 62, 64, 65, 67]

fn block_with(balconies: [WindowId]) -> Block { Block { notes: scale, balconies } }

fn passed(flight: Flight) -> List<WindowId> { flight.passed().list() }

test "with nothing in its way, the ball peaks where it's aimed" (aim: Aim) {
  path = Flight(block_with([]), aim).path
  expect path[0] == aim.spot.hand()
  top = try path.min_by(point => point.y)
  expect top.y.is_near(F64(aim.y), 0.1) and top.x.is_near(F64(aim.x), 9.0)
}

test "a low lob passes the first floor's windows, and no others" {
  expect passed(Flight(block_with([]), Aim { spot: :far_left, x: 400, y: 585 })) == [0, 1, 2]
}

test "a ball that's thrown straight up passes nothing" {
  expect passed(Flight(block_with([]), Aim { spot: :right, x: 495, y: 100 })).is_empty()
}

// The ball is drawn 8 units in radius, and a pane 58 by 66.
test "the ball touches a window as soon as its rim is over the pane, at any side or corner" {
  window = each(0..window_count)
  (across, down) = (F64(each(-1, 0, 1)), F64(each(-1, 0, 1)))
  if across == 0.0 and down == 0.0 { return }
  edge = window_center(window) + Point { x: 29.0 * across, y: 33.0 * down }
  outward = Point { x: across, y: down } / across.hypot(down)
  expect touches(edge + outward * 7.9, window) and not touches(edge + outward * 8.1, window)
}

test "a ball that lands on a balcony bounces back up, though not as high" {
  flight = Flight(block_with([3]), Aim { spot: :far_left, x: 150, y: 320 })
  bounce = try flight.bounces.first()
  landing = flight.path[bounce]
  expect landing.y.is_near(515.0 - ball_radius, 5.0)
  top = try flight.path[bounce..].min_by(point => point.y)
  expect 405.0 < top.y < 415.0
}

test "a ball that hits the underside of a balcony drops, and never reaches its peak" {
  flight = Flight(block_with([6]), Aim { spot: :far_left, x: 450, y: 160 })
  expect flight.bounces.size == 1
  expect flight.path.all(point => point.y > 397.0)
}

test "a ball that hits the end of a balcony comes back" {
  flight = Flight(block_with([3]), Aim { spot: :far_left, x: 190, y: 515 })
  expect flight.bounces.size == 1
  expect (try flight.path.last()).x < 150.0
}

test "the ball never goes into a balcony or through one" (aim: Aim, balconies: List<WindowId>) {
  path = Flight(block_with(balconies), aim).path
  for window in balconies {
    expect not path.any(point => balcony_rect(window).meets_circle(point, ball_radius))
  }

  // A step is too short to jump over a balcony, or a window.
  expect every i in 1..path.size { path[i].distance_to(path[i - 1]) < 20.0 }
}

test "every flight ends by itself, before the limit" (aim: Aim, balconies: List<WindowId>) {
  expect Flight(block_with(balconies), aim).last_step() < max_steps
}

test "even a high lob that dribbles along the lowest balcony ends by itself" {
  flight = Flight(block_with([0]), Aim { spot: :left, x: 283, y: 20 })
  expect flight.bounces.size == last_bounce and flight.last_step() < max_steps
}

test "a ball that clips a balcony's corner at the top of its arc flies on" {
  flight = Flight(block_with([11]), Aim { spot: :left, x: 532, y: 232 })
  expect flight.bounces.size == 1
  expect (try flight.path.last()).y > ground - 20.0
}

// Few throws hit a corner, so drawn ones would seldom try it.
test "every bounce but the last sends the ball on its way, in each song's block" {
  set_time_limit(120s)
  (song, spot) = (each(five.all), each(Spot.all))
  for x in 20..=780 by 10 {
    for y in 20..=700 by 10 {
      flight = Flight(song.block, Aim { spot, x, y })
      for step in flight.bounces {
        next = flight.path.get(step + 1) else continue
        expect (x, y, next) != (x, y, flight.path[step])
      }
    }
  }
}
