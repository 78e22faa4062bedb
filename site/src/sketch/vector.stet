import ../rules/cloth { Point, max_coordinate }

// A place or a direction on the cloth, before it's rounded to a Point.
pub data Vector { x: F64 = 0.0, y: F64 = 0.0 }
pub Vector is vector

pub fn Vector.at(point: Point) -> Vector { Vector { x: F64(point.x), y: F64(point.y) } }

// The direction that's this many degrees clockwise from the right.
pub fn Vector.heading(degrees: F64) -> Vector {
  claim result.is_within(1.0)

  Vector { x: within_one(degrees.to_radians().cos()), y: within_one(degrees.to_radians().sin()) }
}

// This leaves any sine or cosine as it is. The prover knows nothing of those, not even their range.
fn within_one(ratio: F64) -> F64 { ratio.max_ignoring_nan(-1.0).min_ignoring_nan(1.0) }

// These two limit each coordinate by itself.
pub spec fn Vector.is_within(self, reach: F64) -> Bool { @x.abs() <= reach and @y.abs() <= reach }

pub spec fn Vector.is_near(self, other: Vector, reach: F64) -> Bool {
  @x - other.x <= reach
    and other.x - @x <= reach
    and @y - other.y <= reach
    and other.y - @y <= reach
}

pub fn Vector.length(self) -> F64 { (@x * @x + @y * @y).sqrt() }
pub fn Vector.degrees(self) -> F64 { @y.atan2(@x).to_degrees() }
pub fn Vector.dot(self, other: Vector) -> F64 { @x * other.x + @y * other.y }
pub fn Vector.toward(self, other: Vector, share: F64) -> Vector { self + (other - self) * share }

// A quarter turn clockwise.
pub fn Vector.turned(self) -> Vector { Vector { x: -@y, y: @x } }

// A vector that's too short to divide by has no direction, and stays as it is.
pub fn Vector.unit(self) -> Vector {
  claim if @is_within(3000.0) { result.is_within(3.0) }

  if @length() < 1e-29 { self } else { self / @length() }
}

pub fn Vector.nearest_point(self) -> Point {
  Point {
    x: @x.round().to_int_clamped(-max_coordinate, max_coordinate),
    y: @y.round().to_int_clamped(-max_coordinate, max_coordinate),
  }
}
