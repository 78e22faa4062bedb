// Places on the cloth. Every length in the rules is a whole number, so that it's exact and can be
// proved. It counts tenths of a millimeter, unless its name ends in _mm or _cm.
import json { Json }

pub const millimeter = 10
pub const centimeter = 10 * millimeter

// This rounds up, so that nobody who measures out a length runs short.
pub fn whole_mm(length: Int) -> Int { length.ceil_div(millimeter) }

// The needle can reach any point that is this near the middle of the hoop.
pub const sewing_radius = 680

// A sketch may wander off the cloth, as far as this.
pub const max_coordinate = 1000

pub type Coordinate = Int where -max_coordinate <= it <= max_coordinate

// A point as it's seen from the front, with the origin in the middle and y pointing down.
pub data Point { x: Coordinate, y: Coordinate }
pub Point is Json

pub fn Point.is_on_cloth(self) -> Bool { @x * @x + @y * @y <= sewing_radius * sewing_radius }

pub fn squared_distance(a: Point, b: Point) -> Int {
  (a.x - b.x) * (a.x - b.x) + (a.y - b.y) * (a.y - b.y)
}

// This rounds up, so that no length of thread is ever given as less than it is.
pub fn distance(a: Point, b: Point) -> Int {
  claim 0 <= result <= 3 * max_coordinate
  claim result * result >= squared_distance(a, b)
  claim result == 0 or (result - 1) * (result - 1) < squared_distance(a, b)

  squared = squared_distance(a, b)
  root = squared.isqrt()
  if root * root == squared { root } else { root + 1 }
}

pub const max_scale = 6 * max_coordinate

// A place that may lie between the points, at (x / scale, y / scale).
pub data Spot { x: Int, y: Int, scale: Int }
  where 1 <= scale <= max_scale
    and -max_coordinate * scale <= x <= max_coordinate * scale
    and -max_coordinate * scale <= y <= max_coordinate * scale

pub fn Spot.at(point: Point) -> Spot { Spot { x: point.x, y: point.y, scale: 1 } }

pub fn Spot.rounded_down(self) -> Point {
  Point { x: @x.floor_div(@scale), y: @y.floor_div(@scale) }
}

// An upright rectangle, which includes its edges.
pub data Bounds { left: Int, top: Int, right: Int, bottom: Int }

pub fn Bounds.has(self, point: Point) -> Bool {
  @left <= point.x <= @right and @top <= point.y <= @bottom
}

pub fn Bounds.meets(self, other: Bounds) -> Bool {
  @left <= other.right and other.left <= @right and @top <= other.bottom and other.top <= @bottom
}

pub fn Bounds.widened(self, margin: Int) -> Bounds {
  Bounds {
    left: @left - margin,
    top: @top - margin,
    right: @right + margin,
    bottom: @bottom + margin,
  }
}

pub fn Bounds.joined(self, other: Bounds) -> Bounds {
  Bounds {
    left: min(@left, other.left),
    top: min(@top, other.top),
    right: max(@right, other.right),
    bottom: max(@bottom, other.bottom),
  }
}

expect distance(Point { x: -10, y: 5 }, Point { x: 20, y: 45 }) == 50
expect distance(Point { x: 0, y: 0 }, Point { x: 1, y: 1 }) == 2
expect Point { x: 0, y: -680 }.is_on_cloth() and not Point { x: 481, y: 481 }.is_on_cloth()
