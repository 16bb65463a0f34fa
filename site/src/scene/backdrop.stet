// The sky and the town. They reach far past the scene's edges, to fill a window of any shape.
import random
import ../block { ground }
import ../geometry { Point }

const far_left = -2400.0
const full_width = 5600.0

const stars: List<Point> = scatter_stars()
const far_roofs: Text = skyline(3, 470.0, 640.0)
const near_roofs: Text = skyline(8, 600.0, 730.0)

fn scatter_stars() -> List<Point> {
  var rng = random.new(5)
  List.filled_by(150, _ => Point {
    x: rng.float() * 2600.0 - 1100.0,
    y: rng.float() * 760.0 - 320.0,
  })
}

// The outline of a row of houses, whose roofs are between two heights.
fn skyline(seed: Int, highest: F64, lowest: F64) -> Text {
  var rng = random.new(seed)
  var outline = "M {far_left} {ground}"
  for _ in 0..56 {
    roof = (highest + rng.float() * (lowest - highest)).round()
    top = match rng.below(3) {
      0 => "l 50 -30 l 50 30"
      1 => "h 22 v -18 h 13 v 18 h 65"
      else => "h 56 v -10 h 32 v 10 h 12"
    }

    outline.add(" V {roof} {top}")
  }

  "{outline} V {ground} Z"
}

// Night falls as `lateness` goes from 0 to 1.
pub view Backdrop(lateness: F64) {
  <defs>
    <linearGradient id="dusk" gradientUnits="userSpaceOnUse" x1="0" y1="-40" x2="0" y2="720">
      <stop offset="0" stop-color="#1d1f55"/>
      <stop offset="0.4" stop-color="#54408a"/>
      <stop offset="0.68" stop-color="#c9668c"/>
      <stop offset="0.92" stop-color="#ffb27a"/>
    </linearGradient>
    <linearGradient id="night" gradientUnits="userSpaceOnUse" x1="0" y1="-40" x2="0" y2="720">
      <stop offset="0" stop-color="#12163f"/>
      <stop offset="0.6" stop-color="#222a6e"/>
      <stop offset="1" stop-color="#4b3f86"/>
    </linearGradient>
  </defs>
  <rect fill="url(#dusk)" x={far_left} y="-2000" width={full_width} height="2900"/>
  <g class="nightfall" style.opacity={0.08 + 0.92 * lateness}>
    <rect fill="url(#night)" x={far_left} y="-2000" width={full_width} height="2900"/>
    for i, star in stars key i {
      <circle class="star" cx={star.x} cy={star.y} r={0.9 + F64(i % 3) * 0.45}/>
    }
  </g>
  <g class="moon" style.translate="0 {(1.0 - lateness) * 130.0}px">
    <path d="M 748 44 a 30 30 0 1 0 28 44 a 25 25 0 0 1 -28 -44"/>
  </g>
  <path class="far-roofs" d={far_roofs}/>
  <path class="near-roofs" d={near_roofs}/>
  <Tree x={-60.0}/>
  <Tree x={850.0}/>
  <rect class="paving" x={far_left} y={ground - 8.0} width={full_width} height="2000"/>
}

view Tree(x: F64) {
  <g class="tree" transform="translate({x} {ground})">
    <path d="M -8 0 l 3 -130 h 10 l 3 130 Z"/>
    <circle cy="-190" r="62"/>
    <circle cx="-46" cy="-140" r="46"/>
    <circle cx="48" cy="-146" r="50"/>
    <circle cy="-124" r="40"/>
  </g>
}
