// What lies on the front of the cloth.
import ./cloth { Bounds, Point, distance, squared_distance }
import ./floss { Floss }

part proofs/stitch

// `reach` is how far the thread spreads to each side of the line between its holes, and `wrapping`
// is the thread that's wound round the needle as well.
pub table Kind | reach: Int | wrapping: Int {
  stem         | 5          | 0
  satin        | 4          | 0
  knot         | 12         | 120
}

// The needle comes up through one hole, and goes down through another.
pub data Stitch { floss: Floss, kind: Kind, up: Point, down: Point } where up != down

pub fn Stitch.length(self) -> Int { distance(@up, @down) + @kind.wrapping }

pub fn Stitch.bounds(self) -> Bounds {
  Bounds {
    left: min(@up.x, @down.x) - @kind.reach,
    top: min(@up.y, @down.y) - @kind.reach,
    right: max(@up.x, @down.x) + @kind.reach,
    bottom: max(@up.y, @down.y) + @kind.reach,
  }
}

// A stitch's shadow falls no further than this from its thread.
const shadow_reach = 5

// All of the front whose look depends on this stitch.
pub fn Stitch.footprint(self) -> Bounds { @bounds().widened(shadow_reach) }

// A fraction of the way from one hole to the other.
spec data Share { part: Int, whole: Int }

// Whether the point is nearer than `reach` to the place that's this share of the way from `start`
// to `end`. Lengths are multiplied by the share's `whole`, to do without fractions.
spec fn is_near(reach: Int, point: Point, share: Share, start: Point, end: Point) -> Bool {
  x = (point.x - start.x) * share.whole - (end.x - start.x) * share.part
  y = (point.y - start.y) * share.whole - (end.y - start.y) * share.part
  0 <= share.part <= share.whole and x * x + y * y < reach * reach * share.whole * share.whole
}

// Whether the stitch hides this point of the cloth. Its very edge doesn't count, so that a doubtful
// point is taken to be bare.
pub fn Stitch.covers(self, point: Point) -> Bool {
  @bounds().has(point) and is_within(@kind.reach, point, @up, @down)
}

// A stitch hides the cloth that's within its reach of some place between its holes, and no other.
pub proof fn covers_its_reach(stitch: Stitch, point: Point) {
  claim stitch.covers(point) == any share: Share {
    is_near(stitch.kind.reach, point, share, stitch.up, stitch.down)
  }

  reach = stitch.kind.reach
  if stitch.covers(point) { within_is_near(reach, point, stitch.up, stitch.down) }
  prove every share: Share {
    if is_near(reach, point, share, stitch.up, stitch.down) { stitch.covers(point) }
  } by {
    near_is_within(reach, point, share, stitch.up, stitch.down)
  }
}

// Whether the point is nearer than `reach` to the line that runs from `start` to `end`.
fn is_within(reach: Int, point: Point, start: Point, end: Point) -> Bool {
  along = (point.x - start.x) * (end.x - start.x) + (point.y - start.y) * (end.y - start.y)
  if along <= 0 { return squared_distance(point, start) < reach * reach }
  squared_length = squared_distance(start, end)
  if along >= squared_length { return squared_distance(point, end) < reach * reach }
  across = (point.x - start.x) * (end.y - start.y) - (point.y - start.y) * (end.x - start.x)
  across * across < reach * reach * squared_length
}
