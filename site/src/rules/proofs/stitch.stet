// Why a stitch covers just the points that are within its reach. In these lemmas the stitch runs
// from the origin to (dx, dy), and the point is at (px, py).
part of stitch

// The square of the distance from the point to a share of the stitch, times the square of `whole`.
spec fn gap(px: Int, py: Int, dx: Int, dy: Int, part: Int, whole: Int) -> Int {
  (px * whole - dx * part) * (px * whole - dx * part)
    + (py * whole - dy * part) * (py * whole - dy * part)
}

proof fn square_is_nonnegative(n: Int) { claim n * n >= 0 }

// A point that lies behind the start is nearest to the start.
proof fn start_is_nearest(reach: Int, px: Int, py: Int, dx: Int, dy: Int, part: Int, whole: Int) {
  require 0 <= part <= whole and px * dx + py * dy <= 0
  require gap(px, py, dx, dy, part, whole) < reach * reach * whole * whole
  claim px * px + py * py < reach * reach

  // The gap is the one at the start, plus three terms that aren't negative.
  prove gap(px, py, dx, dy, part, whole)
    == (px * px + py * py) * (whole * whole)
      + 2 * ((-(px * dx + py * dy)) * (part * whole))
      + (dx * part) * (dx * part)
      + (dy * part) * (dy * part)
}

// No share is nearer than the line itself. By Pythagoras, a gap has a side along the stitch and one
// across it, and only the first depends on the share.
proof fn line_is_nearest(reach: Int, px: Int, py: Int, dx: Int, dy: Int, part: Int, whole: Int) {
  require dx * dx + dy * dy > 0
  require gap(px, py, dx, dy, part, whole) < reach * reach * whole * whole
  claim (px * dy - py * dx) * (px * dy - py * dx) < reach * reach * (dx * dx + dy * dy)

  spec length = dx * dx + dy * dy
  square_is_nonnegative((px * dx + py * dy) * whole - length * part)
  mul_monotonic(gap(px, py, dx, dy, part, whole) + 1, reach * reach * whole * whole, length)
}

// The share that's straight across from the point is as near as the line.
proof fn foot_is_near(reach: Int, px: Int, py: Int, dx: Int, dy: Int) {
  spec length = dx * dx + dy * dy
  spec across = px * dy - py * dx

  require length > 0 and across * across < reach * reach * length

  claim gap(px, py, dx, dy, px * dx + py * dy, length) < reach * reach * length * length
}

// A point that's near the stitch is near it on each axis.
proof fn is_near_on_axis(reach: Int, p: Int, d: Int, part: Int, whole: Int) {
  require reach >= 0 and 0 <= part <= whole
  require (p * whole - d * part) * (p * whole - d * part) < reach * reach * whole * whole
  claim min(0, d) - reach <= p <= max(0, d) + reach

  spec offset = p * whole - d * part
  prove -(reach * whole) < offset < reach * whole
  if d >= 0 { mul_monotonic(part, whole, d) } else { mul_nonnegative(-d, part) }
}

// The code leaves `scale` out of the stitch's own length, to keep its numbers small.
proof fn scale_cancels(reach: Int, px: Int, py: Int, dx: Int, dy: Int, scale: Int) {
  spec (sx, sy) = (dx * scale, dy * scale)
  spec across = px * dy - py * dx

  require scale >= 1

  claim (px * sx + py * sy <= 0) == (px * dx + py * dy <= 0)
  claim (px * sx + py * sy >= sx * sx + sy * sy)
    == (px * dx + py * dy >= (dx * dx + dy * dy) * scale)
  claim ((px * sy - py * sx) * (px * sy - py * sx) < reach * reach * (sx * sx + sy * sy))
    == (across * across < reach * reach * (dx * dx + dy * dy))
}

proof fn near_is_hidden(stitch: Stitch, share: Share, spot: Spot) {
  require is_near(stitch, share, spot.x, spot.y, spot.scale)
  claim stitch.hides(spot) and stitch.bounds().has(spot.rounded_down())

  (up, down, scale) = (stitch.up, stitch.down, spot.scale)
  (reach, px, py) = (stitch.kind.reach * scale, spot.x - up.x * scale, spot.y - up.y * scale)
  (dx, dy) = ((down.x - up.x) * scale, (down.y - up.y) * scale)
  is_near_on_axis(reach, px, dx, share.part, share.whole)
  is_near_on_axis(reach, py, dy, share.part, share.whole)
  rounds_into_reach(stitch.kind.reach, spot.x, up.x, down.x, scale)
  rounds_into_reach(stitch.kind.reach, spot.y, up.y, down.y, scale)
  scale_cancels(reach, px, py, down.x - up.x, down.y - up.y, scale)
  if px * dx + py * dy <= 0 {
    start_is_nearest(reach, px, py, dx, dy, share.part, share.whole)
  } else if px * dx + py * dy >= dx * dx + dy * dy {
    start_is_nearest(reach, px - dx, py - dy, -dx, -dy, share.whole - share.part, share.whole)
  } else {
    line_is_nearest(reach, px, py, dx, dy, share.part, share.whole)
    line_is_within(reach, px, py, down.x - up.x, down.y - up.y, scale)
  }
}

// The limits here keep `is_within` from overflowing, so a square that doesn't fit is out of reach.
proof fn line_is_within(reach: Int, px: Int, py: Int, dx: Int, dy: Int, scale: Int) {
  require 0 <= reach <= 100_000 and 1 <= scale <= max_scale
  require -2000 <= dx <= 2000 and -2000 <= dy <= 2000
  require -20_000_000 <= px <= 20_000_000 and -20_000_000 <= py <= 20_000_000
  require 0 < px * dx + py * dy < (dx * dx + dy * dy) * scale
  require (px * dy - py * dx) * (px * dy - py * dx) < reach * reach * (dx * dx + dy * dy)
  claim is_within(reach, px, py, dx, dy, scale)

  square_is_nonnegative(px * dy - py * dx)
}

proof fn rounds_into_reach(reach: Int, place: Int, start: Int, end: Int, scale: Int) {
  spec d = (end - start) * scale

  require scale >= 1
  require min(0, d) - reach * scale <= place - start * scale <= max(0, d) + reach * scale

  claim min(start, end) - reach <= place.floor_div(scale) <= max(start, end) + reach
}

proof fn share_is_near(stitch: Stitch, part: Int, whole: Int, x: Int, y: Int, scale: Int) {
  spec (up, down, reach) = (stitch.up, stitch.down, stitch.kind.reach * scale)
  spec (dx, dy) = ((down.x - up.x) * scale, (down.y - up.y) * scale)

  require 0 <= part <= whole
  require gap(x - up.x * scale, y - up.y * scale, dx, dy, part, whole)
    < reach * reach * whole * whole

  claim stitch.lies_over(x, y, scale)

  prove is_near(stitch, Share { part, whole }, x, y, scale)
}

proof fn hidden_is_near(stitch: Stitch, spot: Spot) {
  require stitch.hides(spot)
  claim stitch.lies_over(spot.x, spot.y, spot.scale)

  (up, down, scale) = (stitch.up, stitch.down, spot.scale)
  (reach, px, py) = (stitch.kind.reach * scale, spot.x - up.x * scale, spot.y - up.y * scale)
  (dx, dy) = ((down.x - up.x) * scale, (down.y - up.y) * scale)
  scale_cancels(reach, px, py, down.x - up.x, down.y - up.y, scale)
  if px * dx + py * dy <= 0 {
    share_is_near(stitch, 0, 1, spot.x, spot.y, scale)
  } else if px * dx + py * dy >= dx * dx + dy * dy {
    share_is_near(stitch, 1, 1, spot.x, spot.y, scale)
  } else {
    foot_is_near(reach, px, py, dx, dy)
    share_is_near(stitch, px * dx + py * dy, dx * dx + dy * dy, spot.x, spot.y, scale)
  }
}

// A disc has no dents: a weighted average of two places in it is in it too.
proof fn disc_is_convex(radius: Int, ax: Int, ay: Int, bx: Int, by: Int, a: Int, b: Int) {
  require a >= 0 and b >= 0 and a + b > 0
  require ax * ax + ay * ay < radius * radius and bx * bx + by * by < radius * radius
  claim (a * ax + b * bx) * (a * ax + b * bx) + (a * ay + b * by) * (a * ay + b * by)
    < (a + b) * (a + b) * (radius * radius)

  square_is_nonnegative(ax - bx)
  square_is_nonnegative(ay - by)
}

proof fn disc_scales(radius: Int, x: Int, y: Int, factor: Int) {
  require factor > 0 and x * x + y * y < radius * radius
  claim (x * factor) * (x * factor) + (y * factor) * (y * factor)
    < (radius * factor) * (radius * factor)
}

// The average of two spots is near the same average of the shares that they're near.
proof fn average_is_near(
  stitch: Stitch,
  a: Spot,
  first: Share,
  a_weight: Int,
  b: Spot,
  second: Share,
  b_weight: Int,
) {
  spec weight = a_weight + b_weight
  spec (x, y) = (a.x * a_weight + b.x * b_weight, a.y * a_weight + b.y * b_weight)

  require a.scale == b.scale and a_weight >= 0 and b_weight >= 0 and weight > 0
  require is_near(stitch, first, a.x, a.y, a.scale) and is_near(stitch, second, b.x, b.y, b.scale)

  claim stitch.lies_over(x, y, a.scale * weight)

  spec (up, down, scale) = (stitch.up, stitch.down, a.scale)
  average_gap(
    stitch.kind.reach * scale,
    (down.x - up.x) * scale,
    (down.y - up.y) * scale,
    a.x - up.x * scale,
    a.y - up.y * scale,
    first.part,
    first.whole,
    a_weight,
    b.x - up.x * scale,
    b.y - up.y * scale,
    second.part,
    second.whole,
    b_weight,
  )
  share_is_near(
    stitch,
    a_weight * first.part * second.whole + b_weight * second.part * first.whole,
    first.whole * second.whole * weight,
    x,
    y,
    scale * weight,
  )
}

proof fn average_gap(
  reach: Int,
  dx: Int,
  dy: Int,
  ax: Int,
  ay: Int,
  a_part: Int,
  a_whole: Int,
  a: Int,
  bx: Int,
  by: Int,
  b_part: Int,
  b_whole: Int,
  b: Int,
) {
  spec (part, whole) = (a * a_part * b_whole + b * b_part * a_whole, a_whole * b_whole * (a + b))

  require a >= 0 and b >= 0 and a + b > 0 and 0 <= a_part <= a_whole and 0 <= b_part <= b_whole
  require gap(ax, ay, dx, dy, a_part, a_whole) < reach * reach * a_whole * a_whole
  require gap(bx, by, dx, dy, b_part, b_whole) < reach * reach * b_whole * b_whole

  claim 0 <= part <= whole
  claim gap(a * ax + b * bx, a * ay + b * by, dx * (a + b), dy * (a + b), part, whole)
    < (reach * (a + b)) * (reach * (a + b)) * whole * whole

  // Each spot's offset from its share is put over the same denominator, and then they're averaged.
  spec (ux, uy) = (ax * a_whole - dx * a_part, ay * a_whole - dy * a_part)
  spec (vx, vy) = (bx * b_whole - dx * b_part, by * b_whole - dy * b_part)
  spec radius = reach * a_whole * b_whole
  prove a_whole > 0 and b_whole > 0
  disc_is_convex(radius, ux * b_whole, uy * b_whole, vx * a_whole, vy * a_whole, a, b)
  disc_scales(
    radius * (a + b),
    a * ux * b_whole + b * vx * a_whole,
    a * uy * b_whole + b * vy * a_whole,
    a + b,
  )
}
