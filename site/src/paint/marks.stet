// A picture is a list of marks, which are painted in order. That makes it a plain value, which can
// be compared with what's already on a canvas.
import ../rules/floss { Floss }
import ../rules/stitch { Stitch }
import ../sketch/vector { Vector }
import ./frame
import ./guides
import ./needle { paint_needle }
import ./pen { Pen }
import ./silk
import ./tails

const carry_width = 7.0

pub type Mark =
  | front_frame
  | stitch(Stitch)
  | sketch(List<Stitch>)
  | highlight(List<Stitch>)
  | first_hole(Vector)
  | needle(floss: Floss, tip: Vector)
  | back_frame
  | silhouette(floss: Floss, from: Vector, to: Vector, width: F64)
  | carry(floss: Floss, from: Vector, to: Vector)
  | tail(floss: Floss, hole: Vector, is_tucked: Bool)

pub fn Mark.paint(self, pen: Pen) {
  match self {
    :front_frame => frame.paint_front(pen)
    :stitch(stitch) => silk.paint_stitch(pen, stitch)
    :sketch(stitches) => guides.paint_sketch(pen, stitches)
    :highlight(stitches) => guides.paint_highlight(pen, stitches)
    :first_hole(hole) => guides.paint_first_hole(pen, hole)
    :needle(floss, tip) => paint_needle(pen, floss, tip)
    :back_frame => frame.paint_back(pen)
    :silhouette(floss, from, to, width) => guides.paint_silhouette(pen, floss, from, to, width)
    :carry(floss, from, to) => silk.paint_strand(pen, floss, from, to, carry_width)
    :tail(floss, hole, is_tucked) => tails.paint_tail(pen, floss, hole, is_tucked)
  }
}
