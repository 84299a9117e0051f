// The lawn, and places on it. Every length is in centimeters. From the top left corner of the
// plan, x runs to the right and y runs down.
import json { Json }

pub const width = 2200
pub const depth = 1500

// The lawn is ruled into squares of this size. Pieces snap to them, and the mesh has a cell for
// each one that the fabric covers.
pub const square_size = 25
pub const columns = width / square_size
pub const rows = depth / square_size

pub type Across = Int where 0 <= it <= width
pub type Along = Int where 0 <= it <= depth

pub type Column = Int where 0 <= it < columns
pub type Row = Int where 0 <= it < rows

// A place on the lawn, to the centimeter.
pub data Spot { x: Across, y: Along }
pub Spot is Json

// Any position or direction, for geometry that needs fractions.
pub data Point { x: F64 = 0.0, y: F64 = 0.0 }
pub Point is vector

// How many centimeters the lawn drops in each meter, going to the right and going down the plan.
pub type Fall = Int where -10 <= it <= 10
pub data Slope { to_right: Fall = 0, to_front: Fall = 0 }
pub Slope is Json

pub fn Spot.point(self) -> Point { Point { x: F64(@x), y: F64(@y) } }

pub fn Point.dot(self, other: Point) -> F64 { @x * other.x + @y * other.y }

pub fn Point.length(self) -> F64 { @dot(self).sqrt() }

pub fn average(points: [Point]) -> Point {
  var total = Point {}
  for point in points { total += point }

  total / F64(points.size)
}

pub fn Point.nearest_spot(self) -> Spot {
  Spot { x: @x.round().to_int_clamped(0, width), y: @y.round().to_int_clamped(0, depth) }
}

// The nearest corner of a square.
pub fn Point.snapped(self) -> Spot {
  Spot {
    x: (@x / F64(square_size)).round().to_int_clamped(0, columns) * square_size,
    y: (@y / F64(square_size)).round().to_int_clamped(0, rows) * square_size,
  }
}

pub fn square_center(column: Int, row: Int) -> Point {
  Point { x: F64(column) + 0.5, y: F64(row) + 0.5 } * F64(square_size)
}

pub fn square_meters(squares: Int) -> F64 { F64(squares * square_size * square_size) / 10_000.0 }

// How far the grass at a point is above the middle of the lawn.
pub fn Slope.ground_at(self, point: Point) -> F64 {
  from_middle = point - Point { x: F64(width / 2), y: F64(depth / 2) }
  -(from_middle.x * F64(@to_right) + from_middle.y * F64(@to_front)) / 100.0
}

expect Point { x: 112.0, y: 113.0 }.snapped() == Spot { x: 100, y: 125 }
expect Point { x: -40.0, y: 9000.0 }.snapped() == Spot { x: 0, y: depth }
expect Slope { to_right: 2 }.ground_at(Point { x: 1600.0, y: 0.0 }) == -10.0
expect Slope { to_front: -4 }.ground_at(Point { x: 0.0, y: 1250.0 }) == 20.0
