import ../rules/floss { Floss }
import ../rules/stitch { Kind, Stitch }
import ./vector { Vector }

// The stitch between the holes that are nearest to two places. There's none if those are the same
// hole, or if the needle can't reach one of them.
pub fn stitch_between(up: Vector, down: Vector, floss: Floss, kind: Kind) -> Stitch? {
  claim if result is some(stitch) { stitch.up.is_on_cloth() and stitch.down.is_on_cloth() }
  claim if result is some(stitch) { stitch.fits_any_thread() }

  (first, second) = (up.nearest_point(), down.nearest_point())
  if first == second or not first.is_on_cloth() or not second.is_on_cloth() { return none }
  stitch = Stitch { floss, kind, up: first, down: second }
  if not stitch.fits_any_thread() { panic("no stroke makes a stitch of over 2 cm") }
  stitch
}
