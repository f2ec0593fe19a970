// The picture's coordinates. A square is 1 wide, the plate's center is at 0, and y points down.
import ../rules/square { Square, middle }

// The width and height of the whole picture.
pub const picture_size = 12.6

pub data Point { x: F64 = 0.0, y: F64 = 0.0 }
pub Point is vector

pub fn polar(radius: F64, angle: F64) -> Point { Point { x: angle.cos(), y: angle.sin() } * radius }

pub fn mix(from: F64, to: F64, share: F64) -> F64 { from + (to - from) * share }

pub fn Point.toward(self, other: Point, share: F64) -> Point { self + (other - self) * share }

pub fn center_of(square: Square) -> Point {
  Point { x: F64(square.column - middle.column), y: F64(square.row - middle.row) }
}

pub fn square_at(point: Point) -> Square? {
  column = middle.column + point.x.round().to_int_clamped(-9, 9)
  row = middle.row + point.y.round().to_int_clamped(-9, 9)
  square = Square { column, row }
  if square.is_on_plate() { square } else { none }
}

// Whether a point is at the very corner of its square.
pub fn is_at_corner(point: Point) -> Bool {
  (point.x - point.x.round()).abs() + (point.y - point.y.round()).abs() > 0.85
}
