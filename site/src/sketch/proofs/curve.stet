// Why places along a curve are never much further apart than was asked for. The next place is one
// step further along the curve, and a straight line to it is no longer than the way round.
part of curve

// Each of the two cuts doubles the corners.
const max_corners = 4 * max_points

// The square that holds the corners is 2832 from corner to corner. Adding a side to the way so far
// is rounded, so each counts as a little more.
const longest_diagonal = 2900.0
const longest_side = 3000.0

// 4000 sides of that length make 1.2e7.
const longest_curve = 1.3e7
const beyond_any_curve = 2e7

// A step is under two gaps, or at most 13 if it takes `max_steps` of them to cover the curve.
const step_slack = 14.0
const longest_step = 2.0 * max_gap + 100.0

// That many of the longest steps make 2.1e9.
const beyond_any_steps = 3e9

// What rounding can add to the way along a curve, for each corner and for a step. The smaller
// margins of 1e-5 to 1e-7 below are for the roundings within one side.
const drift_per_corner = 0.0001
const drift_per_step = 0.001

// So with every corner's drift, two places are less than this much more than a step apart.
const link_slack = 2.0

spec fn all_within(places: [Vector], reach: F64) -> Bool {
  every place in places { place.is_within(reach) }
}

// Each place is within `link` of the one before.
spec fn is_chain(places: [Vector], link: F64) -> Bool {
  all_within(places, place_reach)
    and every i in 1..places.size { places[i].is_near(places[i - 1], link) }
}

// How far it is along the sides, from the first corner to this one.
spec fn length_to(corner: Int, corners: [Vector]) -> F64 {
  if not (1 <= corner < corners.size) { return 0.0 }
  length_to(corner - 1, corners) + (corners[corner] - corners[corner - 1]).length()
}

// A place that's `at` along the curve is no further from a later corner than the way between them.
// Rounding may add a little for each corner.
spec fn keeps_up(place: Vector, at: F64, corner: Vector, walked: F64, corners: Int) -> Bool {
  place.is_near(corner, walked - at + drift_per_corner * F64(corners))
}

// The place is `at` along the curve, on the side that begins when `walked` is behind.
spec fn is_on_side(place: Vector, at: F64, from: Vector, to: Vector, walked: F64) -> Bool {
  side = (to - from).length()
  walked <= at < walked + side and identical(place, from.toward(to, (at - walked) / side))
}

// `Curve.places` walks the curve in `steps` steps that are each `step` long. In what follows, it's
// heading for corner `i`, and `walked` is the way as far as the corner before that.
spec data Walk { corners: [Vector], steps: Int, step: F64 }

spec fn Walk.is_in_bounds(self) -> Bool {
  1 <= @corners.size <= max_corners
    and all_within(@corners, corner_reach)
    and 1 <= @steps <= max_steps
    and 0.0 <= @step <= longest_step
}

// The steps are short enough for the gap, and reach the end of the curve.
spec fn Walk.is_paced(self, gap: F64) -> Bool {
  @is_in_bounds()
    and 1.0 <= gap <= max_gap
    and @step <= 2.0 * gap + step_slack
    and length_to(@corners.size - 1, @corners) <= F64(@steps) * @step + drift_per_step
}

// The places so far make a chain, and none was missed before the last corner.
spec fn Walk.is_sound(self, i: Int, walked: F64, places: [Vector]) -> Bool {
  identical(walked, length_to(i - 1, @corners))
    and 0.0 <= walked <= longest_side * F64(i)
    and 1 <= places.size <= @steps
    and is_chain(places, @step + link_slack)
    and (places.size == @steps or walked <= F64(places.size) * @step)
}

spec fn Walk.is_at_corner(self, i: Int, walked: F64, places: [Vector]) -> Bool {
  1 <= i <= @corners.size
    and @is_sound(i, walked, places)
    and keeps_up(places[places.size - 1], F64(places.size - 1) * @step, @corners[i - 1], walked, i)
}

spec fn Walk.is_along_side(self, i: Int, walked: F64, places: [Vector]) -> Bool {
  if not (1 <= i < @corners.size and @is_sound(i, walked, places)) { return false }
  (last, at) = (places[places.size - 1], F64(places.size - 1) * @step)
  keeps_up(last, at, @corners[i - 1], walked, i)
    or is_on_side(last, at, @corners[i - 1], @corners[i], walked)
}

proof fn takes_a_step(walk: Walk, i: Int, walked: F64, places: [Vector]) {
  require walk.is_in_bounds() and walk.is_along_side(i, walked, places)

  spec (from, to) = (walk.corners[i - 1], walk.corners[i])
  spec (side, at) = ((to - from).length(), F64(places.size) * walk.step)

  require places.size < walk.steps and at < walked + side

  claim walk.is_along_side(i, walked, places + [from.toward(to, (at - walked) / side)])

  one_more_step(places.size + 1, walk.step)
  next_is_near(places[places.size - 1], places.size, walk.step, from, to, walked, i)
}

proof fn turns_a_corner(walk: Walk, i: Int, walked: F64, places: [Vector]) {
  require walk.is_in_bounds() and walk.is_along_side(i, walked, places)

  spec (from, to) = (walk.corners[i - 1], walk.corners[i])
  spec side = (to - from).length()

  require not (places.size < walk.steps and F64(places.size) * walk.step < walked + side)

  claim walk.is_at_corner(i + 1, walked + side, places)

  side_is_long_enough(from, to)
  corner_is_near(places[places.size - 1], F64(places.size - 1) * walk.step, from, to, walked, i)
}

proof fn reaches_the_end(walk: Walk, gap: F64, walked: F64, places: [Vector]) {
  require walk.is_paced(gap) and walk.is_at_corner(walk.corners.size, walked, places)

  spec (end, link) = (walk.corners[walk.corners.size - 1], walk.step + link_slack)

  claim is_chain(places + [end], longest_link(gap))

  prove walked - F64(places.size - 1) * walk.step + drift_per_corner * F64(walk.corners.size)
    <= link
  prove end.is_near(places[places.size - 1], link)
  longer_links(places + [end], link, longest_link(gap))
}

spec fn is_side(from: Vector, to: Vector, walked: F64, corners: Int) -> Bool {
  from.is_within(corner_reach)
    and to.is_within(corner_reach)
    and 0.0 <= walked <= longest_curve
    and 1 <= corners <= max_corners
}

proof fn side_is_long_enough(from: Vector, to: Vector) {
  require from.is_within(corner_reach) and to.is_within(corner_reach)
  claim 0.0 <= (to - from).length() <= longest_diagonal
    and to.is_near(from, (to - from).length() + 1e-6)

  prove (to - from).is_within((to - from).length() + 1e-7)
}

proof fn one_more_step(count: Int, step: F64) {
  require 1 <= count <= max_steps and 0.0 <= step <= longest_step
  claim 0.0 <= F64(count - 1) * step <= F64(count) * step <= beyond_any_steps
  claim F64(count) * step - F64(count - 1) * step <= step + drift_per_step
}

proof fn next_is_near(
  last: Vector,
  count: Int,
  step: F64,
  from: Vector,
  to: Vector,
  walked: F64,
  corners: Int,
) {
  spec (was_at, at) = (F64(count - 1) * step, F64(count) * step)
  spec side = (to - from).length()
  spec next = from.toward(to, (at - walked) / side)

  require 1 <= count <= max_steps and 0.0 <= step <= longest_step
  require is_side(from, to, walked, corners) and last.is_within(place_reach)
  require walked <= at < walked + side
  require keeps_up(last, was_at, from, walked, corners)
    or is_on_side(last, was_at, from, to, walked)

  claim next.is_within(place_reach) and next.is_near(last, step + link_slack)

  one_more_step(count, step)
  side_is_long_enough(from, to)
  within_side(at, walked, side)
  if keeps_up(last, was_at, from, walked, corners) {
    along_side(from, to, side, 0.0, at - walked)
    by_way_of(
      next,
      from,
      last,
      at - walked + 1e-5,
      walked - was_at + drift_per_corner * F64(corners),
      step + link_slack,
    )
  } else {
    along_side(from, to, side, was_at - walked, at - walked)
    prove (at - walked) - (was_at - walked) + 1e-5 <= step + link_slack
  }
}

proof fn corner_is_near(
  last: Vector,
  at: F64,
  from: Vector,
  to: Vector,
  walked: F64,
  corners: Int,
) {
  spec side = (to - from).length()

  require is_side(from, to, walked, corners)
    and last.is_within(place_reach)
    and 0.0 <= at <= beyond_any_steps
  require keeps_up(last, at, from, walked, corners) or is_on_side(last, at, from, to, walked)

  claim keeps_up(last, at, to, walked + side, corners + 1)

  side_is_long_enough(from, to)
  if is_on_side(last, at, from, to, walked) {
    within_side(at, walked, side)
    along_side(from, to, side, 0.0, at - walked)
    prove side - (at - walked) + 1e-5 <= walked + side - at + drift_per_corner * F64(corners + 1)
  } else {
    by_way_of(
      last,
      from,
      to,
      walked - at + drift_per_corner * F64(corners),
      side + 1e-6,
      walked + side - at + drift_per_corner * F64(corners + 1),
    )
  }
}

proof fn longer_links(places: [Vector], link: F64, longer: F64) {
  require is_chain(places, link) and link <= longer
  claim is_chain(places, longer)
}

proof fn within_side(at: F64, walked: F64, side: F64) {
  require 0.0 <= walked <= at <= beyond_any_curve
    and 0.0 <= side <= longest_side
    and at < walked + side
  claim 0.0 <= at - walked <= side and side > 0.0
}

proof fn by_way_of(a: Vector, b: Vector, c: Vector, first: F64, second: F64, both: F64) {
  require a.is_within(place_reach) and b.is_within(place_reach) and c.is_within(place_reach)
  require a.is_near(b, first) and b.is_near(c, second)
  require first <= beyond_any_curve and second <= beyond_any_curve and first + second + 1e-6 <= both
  claim a.is_near(c, both)
}

// Two places on a side are no further apart than the way between them.
proof fn along_side(from: Vector, to: Vector, side: F64, earlier: F64, later: F64) {
  spec (first, second) = (from.toward(to, earlier / side), from.toward(to, later / side))

  require from.is_within(corner_reach)
    and to.is_within(corner_reach)
    and to.is_near(from, side + 1e-6)
  require 0.0 < side <= longest_side and 0.0 <= earlier <= later <= side

  claim second.is_within(place_reach)
  claim second.is_near(from, later + 1e-5)
  claim second.is_near(first, later - earlier + 1e-5)
  claim second.is_near(to, side - later + 1e-5)

  prove 0.0 <= later / side <= 1.0 and 0.0 <= earlier / side <= 1.0
  cases side < 1e-6
}
