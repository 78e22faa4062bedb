// What lies on the front of the cloth.
import ./cloth { Bounds, Point, distance, squared_distance }
import ./floss { Floss }

// `reach` is how far the thread spreads to each side of the line between its holes, and `wrapping`
// is the thread that's wound round the needle as well.
pub table Kind | reach: Int | wrapping: Int {
  stem         | 5          | 0
  satin        | 4          | 0
  knot         | 12         | 120
}

// The needle comes up through one hole, and goes down through another.
pub data Stitch { floss: Floss, kind: Kind, up: Point, down: Point } where up != down

pub fn Stitch.length(self) -> Int { distance(@up, @down) + @kind.wrapping }

pub fn Stitch.bounds(self) -> Bounds {
  Bounds {
    left: min(@up.x, @down.x) - @kind.reach,
    top: min(@up.y, @down.y) - @kind.reach,
    right: max(@up.x, @down.x) + @kind.reach,
    bottom: max(@up.y, @down.y) + @kind.reach,
  }
}

// Whether the stitch hides this point of the cloth. Its very edge doesn't count, so that a doubtful
// point is taken to be bare.
pub fn Stitch.covers(self, point: Point) -> Bool {
  @bounds().has(point) and is_within(@kind.reach, point, @up, @down)
}

// Whether the point is nearer than `reach` to the line that runs from `start` to `end`.
fn is_within(reach: Int, point: Point, start: Point, end: Point) -> Bool {
  along = (point.x - start.x) * (end.x - start.x) + (point.y - start.y) * (end.y - start.y)
  if along <= 0 { return squared_distance(point, start) < reach * reach }
  squared_length = squared_distance(start, end)
  if along >= squared_length { return squared_distance(point, end) < reach * reach }
  across = (point.x - start.x) * (end.y - start.y) - (point.y - start.y) * (end.x - start.x)
  across * across < reach * reach * squared_length
}
