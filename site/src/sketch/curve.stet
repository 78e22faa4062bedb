// The smooth line that a hand meant, given the points that the pointer reported.
import ../rules/cloth { Point }
import ./proofs/bounds { corner_reach, drift_per_cut, place_reach, point_reach }
import ./stroke { max_points }
import ./vector { Vector }

part proofs/curve

const max_gap = 1000.0
const max_steps = 1_000_000

pub type Curve { corners: List<Vector>, pub readonly length: F64 }
  claim 1 <= @corners.size <= max_corners
  claim every corner in @corners { corner.is_within(corner_reach) }
  claim identical(@length, length_to(@corners.size - 1, @corners))
  claim 0.0 <= @length <= longest_curve

pub fn Curve.new(points: [Point]) -> Curve {
  require 1 <= points.size <= max_points

  corners = round_corners(round_corners(points.map(point => Vector.at(point))))
  var length = 0.0
  for i in 1..corners.size {
    invariant identical(length, length_to(i - 1, corners))
      and 0.0 <= length <= longest_side * F64(i)

    length += (corners[i] - corners[i - 1]).length()
  }

  Curve { corners, length }
}

// This is Chaikin's method, which cuts a quarter off each side of a corner. The ends stay put.
fn round_corners(corners: [Vector]) -> List<Vector> {
  proved require corners.size > 0
  claim result.size == 2 * corners.size
  claim if all_within(corners, point_reach) { all_within(result, point_reach + drift_per_cut) }
  claim if all_within(corners, point_reach + drift_per_cut) { all_within(result, corner_reach) }

  var rounded: List<Vector> = [corners[0]]
  for i in 1..corners.size {
    rounded.push(corners[i - 1].toward(corners[i], 0.25))
    rounded.push(corners[i - 1].toward(corners[i], 0.75))
  }

  rounded.push(corners[corners.size - 1])
  rounded
}

// This is loose, but it's enough to show that a stem's stitches fit any thread.
pub fn longest_link(gap: F64) -> F64 { 2.0 * gap + 20.0 }

// Evenly spaced places along the curve, about `gap` apart, including both of its ends.
pub fn Curve.places(self, gap: F64) -> List<Vector> {
  require 1.0 <= gap <= max_gap

  claim is_chain(result, longest_link(gap))

  steps = (@length / gap).round().to_int_clamped(1, max_steps)
  step = @length / F64(steps)
  spec walk = Walk { corners: @corners, steps, step }
  prove walk.is_paced(gap)

  var places: List<Vector> = [@corners[0]], walked = 0.0
  for i in 1..@corners.size {
    invariant walk.is_at_corner(i, walked, places)

    (from, to) = (@corners[i - 1], @corners[i])
    side = (to - from).length()
    while places.size < steps and F64(places.size) * step < walked + side {
      invariant walk.is_along_side(i, walked, places)

      proof takes_a_step(walk, i, walked, places)
      places.push(from.toward(to, (F64(places.size) * step - walked) / side))
    }

    proof turns_a_corner(walk, i, walked, places)
    walked += side
  }

  proof reaches_the_end(walk, gap, walked, places)
  places.push(@corners[@corners.size - 1])
  places
}

test "places are evenly spaced, however unevenly the pointer reported" {
  curve = Curve([0, 3, 4, 70, 100].map(x => Point { x, y: 7 }))
  expect curve.length == 100.0
  expect curve.places(24.0).map(place => place.nearest_point())
    == [0, 25, 50, 75, 100].map(x => Point { x, y: 7 })
}
