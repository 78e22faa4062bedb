// The shape of a broad stroke, as a chain of discs along its curve.
import math { pi }
import ../rules/cloth { millimeter }
import ./curve { Curve }
import ./stroke { Nib, Width }
import ./vector { Vector }

const disc_gap = 4.0
const smallest_radius = 3.5

pub data Disc { center: Vector, radius: F64 }

pub fn discs_along(curve: Curve, nib: Nib, width: Width) -> List<Disc> {
  places = curve.places(disc_gap)
  radius = F64(width * millimeter) / 2.0
  List.filled_by(places.size, i => {
    share = F64(i) / F64(places.size - 1)
    Disc {
      center: places[i],
      radius: max(radius_at(share, nib, radius, curve.length), smallest_radius),
    }
  })
}

// `share` goes from 0 to 1 along the stroke. A short leaf or petal is narrower than its nib, or it
// would be a blob.
fn radius_at(share: F64, nib: Nib, widest: F64, length: F64) -> F64 {
  match nib {
    :leaf => min(widest, 0.24 * length) * (pi * share.pow(0.85)).sin()
    :petal =>
      min(min(widest, 0.3 * length) * (0.1 + share * 1.25).clamp(0.0, 1.0), (1.0 - share) * length)
    :band | :line => widest
  }
}
