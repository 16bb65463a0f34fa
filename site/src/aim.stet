// A throw is aimed by choosing where to stand, and where the top of its arc will be.
import ./block { ground }
import ./geometry { Point }

// The chalk marks that the player can stand on. The inner two are under the gaps between windows.
pub table Spot | x: F64 {
  far_left     | 70.0
  left         | 305.0
  right        | 495.0
  far_right    | 730.0
}

pub fn Spot.number(self) -> Int { Int(self) + 1 }
pub fn Spot.hand(self) -> Point { Point { x: @x, y: ground - 84.0 } }

pub fn Spot.nearest(x: F64) -> Spot {
  Spot.all.min_by(spot => (spot.x - x).abs()) else panic("there are no spots")
}

pub const leftmost = 20
pub const rightmost = 780
pub const highest = 20
pub const lowest = 700

pub type PeakX = Int where leftmost <= it <= rightmost
pub type PeakY = Int where highest <= it <= lowest

pub data Aim { spot: Spot, x: PeakX, y: PeakY }

// The aim whose peak is nearest to a point, which may be anywhere.
pub fn Aim.toward(spot: Spot, point: Point) -> Aim {
  Aim {
    spot,
    x: point.x.round().to_int_clamped(leftmost, rightmost),
    y: point.y.round().to_int_clamped(highest, lowest),
  }
}

pub fn Aim.peak(self) -> Point { Point { x: F64(@x), y: F64(@y) } }
pub fn Aim.moved_by(self, offset: Point) -> Aim { Aim.toward(@spot, @peak() + offset) }

expect Aim.toward(:left, Point { x: -50.0, y: 900.0 }) == Aim { spot: :left, x: 20, y: 700 }
