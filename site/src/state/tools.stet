// What the embroiderer has in hand.
import ../rules/cloth { Point }
import ../rules/floss { Floss }
import ../sketch/stroke { Nib, Stroke, Width }

pub var floss = Floss.fern
pub var nib = Nib.leaf
pub var width: Width = 9
pub var is_unpicking = false

pub fn pick_floss(picked: Floss) { (@floss, @is_unpicking) = (picked, false) }
pub fn pick_nib(picked: Nib) { (@nib, @is_unpicking) = (picked, false) }
pub fn pick_unpicker() { @is_unpicking = true }
pub fn set_width(picked: Width) { @width = picked }

pub fn stroke_from(point: Point) -> Stroke {
  Stroke { floss: @floss, nib: @nib, width: @width, points: [point] }
}
