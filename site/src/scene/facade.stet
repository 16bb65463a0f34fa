// The block itself, apart from its windows. Only the balconies are in the ball's way.
import ../block { WindowId, balcony_rect, floor_count, ground, window_center, column_count }
import ../five
import ../songs { Song }

const wall_left = 112.0
const wall_width = 576.0
const roof = 128.0

// Each song's block is painted its own color.
const wall_hues = [348, 190, 226, 24, 280]

// A built block's color goes by its notes, so that it stays as other songs come and go.
fn wall_hue(song: Song) -> Int {
  number = five.number_of(song) else song.block.notes.sum(note => Int(note))
  wall_hues[number % wall_hues.size]
}

pub view Facade(song: Song) {
  <defs>
    <pattern id="bricks" width="44" height="24" patternUnits="userSpaceOnUse">
      <path class="mortar" d="M 0 0.5 H 44 M 0 12.5 H 44 M 11 0 v 12 M 33 12 v 12"/>
    </pattern>
  </defs>
  <g class="facade" style.--hue={wall_hue(song)}>
    <Rooftop/>
    <rect class="wall" x={wall_left} y={roof} width={wall_width} height={ground - 8.0 - roof}/>
    <rect fill="url(#bricks)" x={wall_left} y={roof} width={wall_width} height="570"/>
    <rect class="shade" x={wall_left} y={roof} width={wall_width} height="20"/>
    <path class="trim" d="M 98 {roof - 12.0} h 604 v 9 l -10 10 h -584 l -10 -10 Z"/>
    for floor in 0..floor_count {
      <rect
        class="shade"
        x={wall_left}
        y={window_center(floor * column_count).y + 72.0}
        width={wall_width}
        height="4"
      />
    }
    <StreetLevel/>
  </g>
}

view Rooftop() {
  <g class="silhouette" transform="translate(0 {roof - 12.0})">
    <path d="M 160 0 v -40 h -4 v -7 h 10 v -11 h 9 v 11 h 8 v -11 h 9 v 11 h 10 v 7 h -4 v 40 Z"/>
    <path d="M 540 -26 v -44 l 32 -18 l 32 18 v 44 Z"/>
    <path class="rods" d="M 547 0 v -26 l 50 26 v -26 Z M 290 0 v -66 m -20 8 h 40 m -34 12 h 28"/>
    // A cat is listening.
    <path d="M 424 0 q -3 -17 7 -23 l -1 -15 l 6 5 h 6 l 6 -5 l -1 15 q 6 9 2 23 Z"/>
    <path class="rods" d="M 426 -2 q -16 0 -13 -17"/>
  </g>
}

view StreetLevel() {
  <g transform="translate(0 {ground - 8.0})">
    <rect class="shade" x={wall_left} y="-116" width={wall_width} height="116"/>
    <path class="trim" d="M 360 0 v -62 a 40 40 0 0 1 80 0 v 62 Z"/>
    <path class="door" d="M 367 0 v -62 a 33 33 0 0 1 66 0 v 62 Z"/>
    <path
      class="panels"
      d="M 400 0 v -62 m -33 0 h 66 m -33 0 l -20 -25 m 20 25 l 20 -25 m -26 52 v 8 m 12 -8 v 8"
    />
    <g class="bicycle">
      <circle cx="168" cy="-18" r="17"/>
      <circle cx="224" cy="-18" r="17"/>
      <path d="M 168 -18 l 17 -27 h 31 l -24 27 Z m 24 0 l -9 -34 m -6 0 h 13 M 224 -18 l -11 -39 h -9"/>
    </g>
    <g class="silhouette">
      <path d="M 552 0 v -20 h -4 v -6 h 4 v -20 h 66 v 20 h 4 v 6 h -4 v 20 h -5 v -20 h -56 v 20 Z"/>
      <path d="M 642 0 l -4 -22 h 30 l -4 22 Z m 11 -22 q -24 -12 -19 -36 q 14 10 17 24 q -6 -24 4 -38 q 8 18 2 38 q 6 -14 18 -19 q 0 22 -22 31"/>
    </g>
  </g>
}

// A balcony is drawn to fill just the box that the ball bounces off.
pub view Balcony(window: WindowId) {
  live box = balcony_rect(window)

  <g class="balcony" transform="translate({@box.left} {@box.top})">
    <rect class="recess" width={@box.width()} height={@box.height()}/>
    <path class="bars" d="M 0 8 h {@box.width()}"/>
    <rect width={@box.width()} height="3.5" rx="1.5"/>
    <rect y={@box.height() - 6.0} width={@box.width()} height="6" rx="1.5"/>
  </g>
}
