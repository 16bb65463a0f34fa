// The apartment block: where its windows and balconies are, and which note each window holds.
import ./geometry { Point, Rect }
import ./notes { Note }

pub const scene_width = 800.0
pub const scene_height = 860.0
pub const ground = 820.0

pub const floor_count = 4
pub const column_count = 3
pub const window_count = floor_count * column_count

pub const floor_height = 138.0
pub const column_width = 190.0
pub const window_width = 58.0
pub const window_height = 66.0
pub const balcony_width = 104.0
pub const balcony_height = 20.0

// The street level has shops and a door, and the windows begin above it.
const first_floor_y = 620.0

// Windows are numbered from left to right along each floor, starting at the bottom.
pub type WindowId = Int where 0 <= it < window_count

pub fn floor_of(window: WindowId) -> Int { window / column_count }
pub fn column_of(window: WindowId) -> Int { window % column_count }

pub fn window_center(window: WindowId) -> Point {
  Point {
    x: scene_width / 2.0 + F64(column_of(window) - 1) * column_width,
    y: first_floor_y - F64(floor_of(window)) * floor_height,
  }
}

pub fn window_rect(window: WindowId) -> Rect {
  Rect.around(window_center(window), window_width, window_height)
}

// A balcony juts out just under its window.
pub fn balcony_rect(window: WindowId) -> Rect {
  drop = Point { y: (window_height + balcony_height) / 2.0 }
  Rect.around(window_center(window) + drop, balcony_width, balcony_height)
}

// Each window holds one note, and every note on a floor is higher than all the notes below it.
pub data Block { notes: [Note; window_count], balconies: List<WindowId> }
  where sings_higher_upstairs(notes)

// It's none unless there's a note for each window, and the higher floors sing higher.
pub fn Block.checked(listed: [Note], balconies: [WindowId]) -> Block? {
  if listed.size != window_count { return none }
  var notes: [Note; window_count] = [0; window_count]
  for window in 0..window_count { notes[window] = listed[window] }

  if sings_higher_upstairs(notes) { Block { notes, balconies } } else { none }
}

fn sings_higher_upstairs(notes: [Note; window_count]) -> Bool {
  every upper in 0..window_count {
    every lower in 0..window_count {
      floor_of(upper) <= floor_of(lower) or notes[upper] > notes[lower]
    }
  }
}

// Block's rule as the player sees it, which doesn't depend on how floors are numbered.
pub proof fn higher_in_the_picture_sings_higher(block: Block, upper: WindowId, lower: WindowId) {
  claim if window_center(upper).y < window_center(lower).y {
    block.notes[upper] > block.notes[lower]
  }
}

test "a higher floor is higher in the picture" {
  expect window_center(0) == Point { x: 210.0, y: 620.0 }
  expect window_center(11) == Point { x: 590.0, y: 206.0 }
  expect balcony_rect(0) == Rect { left: 158.0, top: 653.0, right: 262.0, bottom: 673.0 }
}

test "notes may come in any order along a floor, but not from one floor to the next" {
  expect sings_higher_upstairs([3, 1, 2, 4, 6, 5, 7, 8, 9, 12, 11, 10])
  expect not sings_higher_upstairs([4, 1, 2, 3, 6, 5, 7, 8, 9, 12, 11, 10])
}
