// Why a stitch covers just the points that are within its reach. In these lemmas the stitch runs
// from the origin to (dx, dy), and the point is at (px, py).
part of stitch

// The square of the distance from the point to a share of the stitch, times the square of `whole`.
spec fn gap(px: Int, py: Int, dx: Int, dy: Int, part: Int, whole: Int) -> Int {
  (px * whole - dx * part) * (px * whole - dx * part)
    + (py * whole - dy * part) * (py * whole - dy * part)
}

proof fn square_is_nonnegative(n: Int) { claim n * n >= 0 }

// A point that lies behind the start is nearest to the start.
proof fn start_is_nearest(reach: Int, px: Int, py: Int, dx: Int, dy: Int, part: Int, whole: Int) {
  require 0 <= part <= whole and px * dx + py * dy <= 0
  require gap(px, py, dx, dy, part, whole) < reach * reach * whole * whole
  claim px * px + py * py < reach * reach

  // The gap is the one at the start, plus three terms that aren't negative.
  prove gap(px, py, dx, dy, part, whole)
    == (px * px + py * py) * (whole * whole)
      + 2 * ((-(px * dx + py * dy)) * (part * whole))
      + (dx * part) * (dx * part)
      + (dy * part) * (dy * part)

  mul_nonnegative(-(px * dx + py * dy), part * whole)
}

// No share is nearer than the line itself. By Pythagoras, a gap has a side along the stitch and one
// across it, and only the first depends on the share.
proof fn line_is_nearest(reach: Int, px: Int, py: Int, dx: Int, dy: Int, part: Int, whole: Int) {
  require dx * dx + dy * dy > 0
  require gap(px, py, dx, dy, part, whole) < reach * reach * whole * whole
  claim (px * dy - py * dx) * (px * dy - py * dx) < reach * reach * (dx * dx + dy * dy)

  spec length = dx * dx + dy * dy
  square_is_nonnegative((px * dx + py * dy) * whole - length * part)
  mul_monotonic(gap(px, py, dx, dy, part, whole) + 1, reach * reach * whole * whole, length)
}

// The share that's straight across from the point is as near as the line.
proof fn foot_is_near(reach: Int, px: Int, py: Int, dx: Int, dy: Int) {
  spec length = dx * dx + dy * dy
  spec across = px * dy - py * dx

  require length > 0 and across * across < reach * reach * length

  claim gap(px, py, dx, dy, px * dx + py * dy, length) < reach * reach * length * length
}

// A point that's near the stitch is near it on each axis.
proof fn is_near_on_axis(reach: Int, p: Int, d: Int, part: Int, whole: Int) {
  require reach >= 0 and 0 <= part <= whole
  require (p * whole - d * part) * (p * whole - d * part) < reach * reach * whole * whole
  claim min(0, d) - reach <= p <= max(0, d) + reach

  spec offset = p * whole - d * part
  product_grows(reach * whole, reach * whole, -offset, -offset)
  prove -(reach * whole) < offset < reach * whole
  if d >= 0 { mul_monotonic(part, whole, d) } else { mul_nonnegative(-d, part) }
}

// The limit on `reach` here only keeps `is_within` from overflowing.
proof fn near_is_within(reach: Int, point: Point, share: Share, start: Point, end: Point) {
  require reach >= 0 and is_near(reach, point, share, start, end)
  claim min(start.x, end.x) - reach <= point.x <= max(start.x, end.x) + reach
  claim min(start.y, end.y) - reach <= point.y <= max(start.y, end.y) + reach
  claim if 0 <= reach <= 100 { is_within(reach, point, start, end) }

  (px, py, dx, dy) = (point.x - start.x, point.y - start.y, end.x - start.x, end.y - start.y)
  is_near_on_axis(reach, px, dx, share.part, share.whole)
  is_near_on_axis(reach, py, dy, share.part, share.whole)
  if px * dx + py * dy <= 0 {
    start_is_nearest(reach, px, py, dx, dy, share.part, share.whole)
  } else if px * dx + py * dy >= dx * dx + dy * dy {
    start_is_nearest(reach, px - dx, py - dy, -dx, -dy, share.whole - share.part, share.whole)
  } else {
    line_is_nearest(reach, px, py, dx, dy, share.part, share.whole)
  }
}

proof fn share_is_near(reach: Int, point: Point, part: Int, whole: Int, start: Point, end: Point) {
  require 0 <= part <= whole
  require gap(point.x - start.x, point.y - start.y, end.x - start.x, end.y - start.y, part, whole)
    < reach * reach * whole * whole
  claim any share: Share { is_near(reach, point, share, start, end) }

  prove is_near(reach, point, Share { part, whole }, start, end)
}

proof fn within_is_near(reach: Int, point: Point, start: Point, end: Point) {
  require 0 <= reach <= 100 and is_within(reach, point, start, end)
  claim any share: Share { is_near(reach, point, share, start, end) }

  (px, py, dx, dy) = (point.x - start.x, point.y - start.y, end.x - start.x, end.y - start.y)
  if px * dx + py * dy <= 0 {
    share_is_near(reach, point, 0, 1, start, end)
  } else if px * dx + py * dy >= dx * dx + dy * dy {
    share_is_near(reach, point, 1, 1, start, end)
  } else {
    foot_is_near(reach, px, py, dx, dy)
    share_is_near(reach, point, px * dx + py * dy, dx * dx + dy * dy, start, end)
  }
}
