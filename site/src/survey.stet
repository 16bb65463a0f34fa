// Finds the different throws that a block allows, by trying a grid of aims from every spot.
import ./aim { Aim, Spot, highest, leftmost, lowest, rightmost }
import ./block { Block }
import ./flight { Flight }
import ./geometry { Point }
import ./window_set { WindowSet }

const spacing = 10
const columns = (rightmost - leftmost) / spacing + 1
const rows = (lowest - highest) / spacing + 1

// An aim is compared with those up to this many places from it in the grid.
const reach = 3

// A throw with less room than this is a fluke, which nobody could be asked to make.
const least_room = 4

// `room` counts the aims around this one that pass the same windows, so a roomier shot is easier.
pub data Shot { aim: Aim, passed: WindowSet, room: Int }

// The easiest shot for each set of windows that can be passed, with the easiest of those first.
pub fn survey(block: Block) -> List<Shot> {
  // Throwing a shot's aim in this block passes just the windows that the shot says.
  claim every shot in result { shot.passed == Flight(block, shot.aim).passed() }

  var easiest = Map<WindowSet, Shot>()
  for spot in Spot.all {
    grid = List.filled_by(columns * rows, cell => Flight(block, aim_at(spot, cell)).passed())
    for cell, passed in grid {
      room = room_around(grid, cell)
      if room >= least_room and room > (easiest.get(passed)?.room else 0) {
        easiest[passed] = Shot { aim: aim_at(spot, cell), passed, room }
      }
    }
  }

  easiest.values().sorted_by(shot => -shot.room)
}

fn aim_at(spot: Spot, cell: Int) -> Aim {
  x = leftmost + cell % columns * spacing
  y = highest + cell / columns * spacing
  Aim.toward(spot, Point { x: F64(x), y: F64(y) })
}

fn room_around(grid: [WindowSet], cell: Int) -> Int {
  (row, column) = (cell / columns, cell % columns)
  var room = 0
  for near_row in max(row - reach, 0)..min(row + reach + 1, rows) {
    for near_column in max(column - reach, 0)..min(column + reach + 1, columns) {
      if grid[near_row * columns + near_column] == grid[cell] { room += 1 }
    }
  }

  room
}
