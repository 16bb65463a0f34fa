// A throw is aimed by choosing who throws it, and where the top of its arc will be.
import ./block { ground, scene_width }
import ./geometry { Point }

// Two friends stand on either side of the courtyard.
pub table Thrower | label: Str | x: F64 {
  mira            | "Mira"     | 84.0
  theo            | "Theo"     | scene_width - 84.0
}

pub fn Thrower.hand(self) -> Point { Point { x: @x, y: ground - 84.0 } }

pub fn Thrower.friend(self) -> Thrower {
  if self == :mira { :theo } else { :mira }
}

pub const leftmost = 20
pub const rightmost = 780
pub const highest = 20
pub const lowest = 700

pub type PeakX = Int where leftmost <= it <= rightmost
pub type PeakY = Int where highest <= it <= lowest

pub data Aim { thrower: Thrower, x: PeakX, y: PeakY }

// The aim whose peak is nearest to a point, which may be anywhere.
pub fn Aim.toward(thrower: Thrower, point: Point) -> Aim {
  Aim {
    thrower,
    x: point.x.round().to_int_clamped(leftmost, rightmost),
    y: point.y.round().to_int_clamped(highest, lowest),
  }
}

pub fn Aim.peak(self) -> Point { Point { x: F64(@x), y: F64(@y) } }
pub fn Aim.moved_by(self, offset: Point) -> Aim { Aim.toward(@thrower, @peak() + offset) }

// The same arc from the other side of the courtyard.
pub fn Aim.mirrored(self) -> Aim {
  Aim { thrower: @thrower.friend(), x: leftmost + rightmost - @x, y: @y }
}

expect Aim.toward(:mira, Point { x: -50.0, y: 900.0 }) == Aim { thrower: :mira, x: 20, y: 700 }
expect Aim { thrower: :mira, x: 300, y: 90 }.mirrored() == Aim { thrower: :theo, x: 500, y: 90 }
