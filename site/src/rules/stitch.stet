// What lies on the front of the cloth.
import ./cloth { Bounds, Point, Spot, distance, max_scale }
import ./floss { Floss }

part proofs/stitch

// `reach` is how far the thread spreads to each side of the line between its holes, and `wrapping`
// is the thread that's wound round the needle as well.
pub table Kind | reach: Int | wrapping: Int {
  stem         | 5          | 0
  satin        | 4          | 0
  knot         | 12         | 120
}

// The needle comes up through one hole, and goes down through another.
pub data Stitch { floss: Floss, kind: Kind, up: Point, down: Point } where up != down

pub fn Stitch.length(self) -> Int { distance(@up, @down) + @kind.wrapping }

pub fn Stitch.is_on_cloth(self) -> Bool { @up.is_on_cloth() and @down.is_on_cloth() }

pub fn Stitch.bounds(self) -> Bounds {
  Bounds {
    left: min(@up.x, @down.x) - @kind.reach,
    top: min(@up.y, @down.y) - @kind.reach,
    right: max(@up.x, @down.x) + @kind.reach,
    bottom: max(@up.y, @down.y) + @kind.reach,
  }
}

// A stitch's shadow falls no further than this from its thread.
const shadow_reach = 5

// All of the front whose look depends on this stitch.
pub fn Stitch.footprint(self) -> Bounds { @bounds().widened(shadow_reach) }

// A fraction of the way from one hole to the other.
spec data Share { part: Int, whole: Int }

// Whether (x / scale, y / scale) is within the stitch's reach of the place that's this share of the
// way along it. Lengths are multiplied by `scale` and the share's `whole`, to do without fractions.
spec fn is_near(stitch: Stitch, share: Share, x: Int, y: Int, scale: Int) -> Bool {
  (up, down, reach) = (stitch.up, stitch.down, stitch.kind.reach * scale)
  across = (x - up.x * scale) * share.whole - (down.x - up.x) * scale * share.part
  below = (y - up.y * scale) * share.whole - (down.y - up.y) * scale * share.part
  0 <= share.part <= share.whole
    and across * across + below * below < reach * reach * share.whole * share.whole
}

// A stitch hides the cloth that's within its reach of some place between its holes, and no other.
// Its very edge doesn't count, so that a doubtful place is taken to be bare.
pub spec fn Stitch.lies_over(self, x: Int, y: Int, scale: Int) -> Bool {
  any share: Share { is_near(self, share, x, y, scale) }
}

pub fn Stitch.covers(self, point: Point) -> Bool { @hides(Spot.at(point)) }

pub fn Stitch.hides(self, spot: Spot) -> Bool {
  (x, y) = (spot.x - @up.x * spot.scale, spot.y - @up.y * spot.scale)
  is_within(@kind.reach * spot.scale, x, y, @down.x - @up.x, @down.y - @up.y, spot.scale)
}

pub proof fn hides_its_reach(stitch: Stitch, spot: Spot) {
  claim stitch.hides(spot) == stitch.lies_over(spot.x, spot.y, spot.scale)
  claim if stitch.hides(spot) { stitch.bounds().has(spot.rounded_down()) }

  if stitch.hides(spot) { hidden_is_near(stitch, spot) }
  prove every share: Share {
    if is_near(stitch, share, spot.x, spot.y, spot.scale) {
      stitch.hides(spot) and stitch.bounds().has(spot.rounded_down())
    }
  } by {
    near_is_hidden(stitch, share, spot)
  }
}

// A stitch has no dents, so if it hides two spots, it hides any weighted average of them.
pub proof fn hides_between(stitch: Stitch, a: Spot, b: Spot, a_weight: Int, b_weight: Int) {
  require a.scale == b.scale and stitch.hides(a) and stitch.hides(b)
  require a_weight >= 0 and b_weight >= 0 and a_weight + b_weight > 0

  spec x = a.x * a_weight + b.x * b_weight
  spec y = a.y * a_weight + b.y * b_weight
  claim stitch.lies_over(x, y, a.scale * (a_weight + b_weight))

  hidden_is_near(stitch, a)
  hidden_is_near(stitch, b)
  prove every first: Share {
    every second: Share {
      if is_near(stitch, first, a.x, a.y, a.scale) and is_near(stitch, second, b.x, b.y, b.scale) {
        stitch.lies_over(x, y, a.scale * (a_weight + b_weight))
      }
    }
  } by {
    average_is_near(stitch, a, first, a_weight, b, second, b_weight)
  }
}

// Whether (x, y) is nearer than `reach` to the line from the origin to `scale` times (dx, dy).
fn is_within(reach: Int, x: Int, y: Int, dx: Int, dy: Int, scale: Int) -> Bool {
  (along, squared_length) = (x * dx + y * dy, dx * dx + dy * dy)
  if along <= 0 { return x * x + y * y < reach * reach }
  if along >= squared_length * scale {
    (beyond_x, beyond_y) = (x - dx * scale, y - dy * scale)
    return beyond_x * beyond_x + beyond_y * beyond_y < reach * reach
  }

  // A square that's too large for an Int is far out of reach.
  across = x * dy - y * dx
  across.checked_mul(across) is some(square) and square < reach * reach * squared_length
}
