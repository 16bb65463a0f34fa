// Points and boxes in the picture's own units, with y pointing down.

pub data Point { x: F64 = 0.0, y: F64 = 0.0 }
pub Point is vector

pub fn Point.distance_to(self, other: Point) -> F64 { (@x - other.x).hypot(@y - other.y) }

pub data Rect { left: F64, top: F64, right: F64, bottom: F64 }

pub fn Rect.around(center: Point, width: F64, height: F64) -> Rect {
  Rect {
    left: center.x - width / 2.0,
    top: center.y - height / 2.0,
    right: center.x + width / 2.0,
    bottom: center.y + height / 2.0,
  }
}

pub fn Rect.width(self) -> F64 { @right - @left }
pub fn Rect.height(self) -> F64 { @bottom - @top }

// Whether any part of a circle lies over this box.
pub fn Rect.meets_circle(self, center: Point, radius: F64) -> Bool {
  across = gap(center.x, @left, @right)
  down = gap(center.y, @top, @bottom)
  across * across + down * down < radius * radius
}

// How far a value lies outside a range.
fn gap(value: F64, low: F64, high: F64) -> F64 {
  if value < low { low - value } else if value > high { value - high } else { 0.0 }
}

test "a circle meets a box at a side, but slips past a corner" {
  box = Rect.around(Point { x: 50.0, y: 50.0 }, 20.0, 40.0)
  expect box.meets_circle(Point { x: 50.0, y: 50.0 }, 5.0)
  expect box.meets_circle(Point { x: 64.0, y: 50.0 }, 5.0)
  expect box.meets_circle(Point { x: 50.0, y: 26.0 }, 5.0)
  expect not box.meets_circle(Point { x: 34.0, y: 50.0 }, 5.0)
  expect not box.meets_circle(Point { x: 64.0, y: 74.0 }, 5.0)
}
