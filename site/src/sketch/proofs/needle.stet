// Why the holes of two places that are near each other make a stitch that fits any thread.
part of needle

// Rounding moves each end by up to a half, and the prover needs a little room besides.
const max_holes_apart = 402

// That's along each axis, so this is 402 times the square root of 2, rounded well up.
const max_diagonal = 570

proof fn holes_are_near(up: Vector, down: Vector) {
  require up.is_within(needle_reach) and down.is_within(needle_reach)
  require up.is_near(down, max_apart)
  claim distance(up.nearest_point(), down.nearest_point()) <= max_diagonal

  rounds_near(up.x, down.x)
  rounds_near(up.y, down.y)
  short_enough(up.nearest_point(), down.nearest_point())
}

proof fn rounds_near(a: F64, b: F64) {
  spec first = a.round().to_int_clamped(-max_coordinate, max_coordinate)
  spec second = b.round().to_int_clamped(-max_coordinate, max_coordinate)

  require a.abs() <= needle_reach and b.abs() <= needle_reach
  require a - b <= max_apart and b - a <= max_apart

  claim (first - second).abs() <= max_holes_apart

  prove a.round() - b.round() <= max_apart + 1.5 and b.round() - a.round() <= max_apart + 1.5
  prove first - second <= max_holes_apart
  prove second - first <= max_holes_apart
}

proof fn short_enough(a: Point, b: Point) {
  require (a.x - b.x).abs() <= max_holes_apart and (a.y - b.y).abs() <= max_holes_apart
  claim distance(a, b) <= max_diagonal
}
