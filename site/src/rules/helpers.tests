// Short ways to write the points and stitches that tests use.
import ./cloth { Coordinate, Point }
import ./floss { Floss }
import ./run { Run }
import ./stitch { Kind, Stitch }

pub fn at(x: Coordinate, y: Coordinate) -> Point { Point { x, y } }

pub fn sewn(up: Point, down: Point, floss: Floss = :ink, kind: Kind = :stem) -> Stitch {
  Stitch { floss, kind, up, down }
}

pub fn run_of(stitches: [Stitch]) -> Run {
  var run = Run(stitches[0])
  for stitch in stitches[1..] { run.add(stitch) }
  run
}

// A run of one stitch, which goes 2 mm to the right from (x, 0).
pub fn dash(x: Int, floss: Floss = :ink) -> Run { Run(sewn(at(x, 0), at(x + 20, 0), floss: floss)) }
