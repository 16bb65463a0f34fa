// The player, the ball, and the dotted line that shows where it will go.
import ../aim { Aim, Spot }
import ../block { ground, window_center, window_height, window_width }
import ../flight { Flight, ball_radius }
import ../game { Ball }
import ../geometry { Point }

const trail_steps = 36
const fading_steps = 14.0

fn polyline(points: [Point]) -> Text {
  points.map(point => "{point.x.to_fixed(1)},{point.y.to_fixed(1)}").join(" ")
}

pub view ChalkMarks(chosen: Spot) {
  for spot in Spot.all {
    <g class="chalk" class.chosen={spot == chosen} transform="translate({spot.x} {ground + 4.0})">
      <ellipse rx="36" ry="8"/>
      <text y="29">{spot.number()}</text>
    </g>
  }
}

// She faces the way that she's aiming, and her hand is where the flight begins.
pub view Player(aim: Aim, has_ball: Bool) {
  live hand = aim.spot.hand()

  <g class="player" style.translate="{@hand.x}px {@hand.y}px">
    <g transform="scale({if aim.peak().x < @hand.x { -1 } else { 1 }} 1)">
      <path class="legs" d="M -18 66 l -3 22 h 5 M -9 66 l 3 22 h 5"/>
      <path class="hair" d="M -22 16 q -14 2 -12 18 q 9 -3 13 -12 Z"/>
      <path class="coat" d="M -20 34 h 13 l 6 35 h -26 Z"/>
      <path class="sleeve" d="M -10 39 l 10 -12 v -14"/>
      <circle class="skin" cy="10" r="3.5"/>
      <circle class="skin" cx="-14" cy="23" r="9.5"/>
      <path class="hair" d="M -5 19 a 10.5 10.5 0 1 0 -15 13 q 1 -11 15 -13"/>
      <path class="scarf" d="M -8 34 h -12 l -11 8"/>
    </g>
    if has_ball { <Glow at={Point {}}/> }
  </g>
}

pub view AimLine(aim: Aim, flight: Flight, would_match: Bool) {
  <g class="aim" class.matches={would_match}>
    <polyline points={polyline(flight.path)}/>
    for window in flight.passed().list() {
      center = window_center(window)
      <rect
        class="passed"
        x={center.x - window_width / 2.0 - 4.0}
        y={center.y - window_height / 2.0 - 4.0}
        width={window_width + 8.0}
        height={window_height + 8.0}
        rx="5"
      />
    }
    <path class="peak" d="M {aim.x} {aim.y} m -13 0 h 8 m 10 0 h 8 m -13 -13 v 8 m 0 10 v 8"/>
  </g>
}

pub view HintRing(peak: Point, radius: F64) {
  <circle class="ring" cx={peak.x} cy={peak.y} r={radius}/>
}

pub view FlyingBall(ball: Ball) {
  live steps_left = ball.flight.last_step() - ball.step

  <g opacity={min(F64(@steps_left) / fading_steps, 1.0)}>
    // The trail is three lines of different lengths, so that it tapers.
    for share in 1..=3 {
      from = max(ball.step - trail_steps / share, 0)
      <polyline
        class="trail"
        stroke-width={share * 3}
        points={polyline(ball.flight.path[from..ball.step + 1])}
      />
    }
    for step in ball.flight.bounces if step <= ball.step {
      <circle class="ripple" cx={ball.flight.path[step].x} cy={ball.flight.path[step].y} r="26"/>
    }
    <Glow at={ball.flight.path[ball.step]}/>
  </g>
}

view Glow(at: Point) {
  <g class="ball" transform="translate({at.x} {at.y})">
    <radialGradient id="glow">
      <stop offset="0.1" stop-color="#aef3ff" stop-opacity="0.85"/>
      <stop offset="0.4" stop-color="#6fd8ff" stop-opacity="0.25"/>
      <stop offset="1" stop-color="#6fd8ff" stop-opacity="0"/>
    </radialGradient>
    <circle r="44" fill="url(#glow)"/>
    <circle r={ball_radius} fill="white"/>
  </g>
}
