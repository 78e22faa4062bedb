// Why the ends of a stem stitch are near enough to each other.
part of stem

// A stitch spans two of the curve's links at most, and their sum is rounded.
const longest_stride = 2.0 * longest_link(step) + 4.0

// A unit vector is only proved to be within 3, and it's multiplied by the slant.
const max_aside = 3.0 * slant + 1.0

proof fn slanted(from: Vector, to: Vector, aside: Vector) {
  require from.is_within(place_reach) and to.is_within(place_reach)
  require from.is_near(to, longest_stride) and aside.is_within(max_aside)
  claim (from + aside).is_near(to - aside, max_apart)
}
