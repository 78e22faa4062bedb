// The smooth line that a hand meant, given the points that the pointer reported.
import ../rules/cloth { Point }
import ./vector { Vector }

pub type Curve { corners: List<Vector>, pub readonly length: F64 }

pub fn Curve.new(points: [Point]) -> Curve {
  require points.size > 0

  corners = round_corners(round_corners(points.map(point => Vector.at(point))))
  var length = 0.0
  for i in 1..corners.size { length += (corners[i] - corners[i - 1]).length() }
  Curve { corners, length }
}

// This is Chaikin's method, which cuts a quarter off each side of a corner. The ends stay put.
fn round_corners(corners: [Vector]) -> List<Vector> {
  var rounded: List<Vector> = [corners[0]]
  for i in 1..corners.size {
    rounded.push(corners[i - 1].toward(corners[i], 0.25))
    rounded.push(corners[i - 1].toward(corners[i], 0.75))
  }

  rounded.push(corners[corners.size - 1])
  rounded
}

// Evenly spaced places along the curve, about `gap` apart, including both of its ends.
pub fn Curve.places(self, gap: F64) -> List<Vector> {
  steps = (@length / gap).round().to_int_clamped(1, 1_000_000)
  step = @length / F64(steps)
  var places: List<Vector> = [@corners[0]], walked = 0.0
  for i in 1..@corners.size {
    side = (@corners[i] - @corners[i - 1]).length()
    while places.size < steps and F64(places.size) * step < walked + side {
      places.push(@corners[i - 1].toward(@corners[i], (F64(places.size) * step - walked) / side))
    }

    walked += side
  }

  places.push(@corners[@corners.size - 1])
  places
}

test "places are evenly spaced, however unevenly the pointer reported" {
  curve = Curve([0, 3, 4, 70, 100].map(x => Point { x, y: 7 }))
  expect curve.length == 100.0
  expect curve.places(24.0).map(place => place.nearest_point())
    == [0, 25, 50, 75, 100].map(x => Point { x, y: 7 })
}
