// A picture is a list of marks, which are painted in order. That makes it a plain value, which can
// be compared with what's already on a canvas.
import ../rules/stitch { Stitch }
import ./frame
import ./guides
import ./pen { Pen }
import ./silk

pub type Mark = front_frame | stitch(Stitch) | sketch(List<Stitch>)

pub fn Mark.paint(self, pen: Pen) {
  match self {
    :front_frame => frame.paint_front(pen)
    :stitch(stitch) => silk.paint_stitch(pen, stitch)
    :sketch(stitches) => guides.paint_sketch(pen, stitches)
  }
}
