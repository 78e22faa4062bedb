// Why the holes of two places that are near each other make a stitch that fits any thread.
part of needle

proof fn rounds_near(a: F64, b: F64) {
  spec first = a.round().to_int_clamped(-max_coordinate, max_coordinate)
  spec second = b.round().to_int_clamped(-max_coordinate, max_coordinate)

  require a.abs() <= 5000.0 and b.abs() <= 5000.0 and a - b <= 400.0 and b - a <= 400.0

  claim (first - second).abs() <= 402

  prove a.round() - b.round() <= 401.5 and b.round() - a.round() <= 401.5
  prove first - second <= 402
  prove second - first <= 402
}

proof fn short_enough(a: Point, b: Point) {
  require (a.x - b.x).abs() <= 402 and (a.y - b.y).abs() <= 402
  claim distance(a, b) <= 570
}
