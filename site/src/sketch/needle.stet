import ../rules/cloth { Point, distance, max_coordinate }
import ../rules/floss { Floss }
import ../rules/stitch { Kind, Stitch }
import ../rules/thread { fits_any_thread }
import ./proofs/bounds { max_apart, needle_reach }
import ./vector { Vector }

part proofs/needle

// The stitch between the holes that are nearest to two places. There's none if those are the same
// hole, or if the needle can't reach one of them. Its length isn't checked, since each caller
// proves that the places are near enough. proofs/bounds.stet tells how.
pub fn stitch_between(up: Vector, down: Vector, floss: Floss, kind: Kind) -> Stitch? {
  proved require up.is_within(needle_reach) and down.is_within(needle_reach)
  proved require up.is_near(down, max_apart)
  claim never panics
  claim if result is some(stitch) { stitch.up.is_on_cloth() and stitch.down.is_on_cloth() }
  claim if result is some(stitch) { fits_any_thread(stitch) }

  proof holes_are_near(up, down)
  (first, second) = (up.nearest_point(), down.nearest_point())
  if first == second or not first.is_on_cloth() or not second.is_on_cloth() { return none }
  Stitch { floss, kind, up: first, down: second }
}
