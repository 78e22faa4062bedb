// What's shown over the cloth for a moment, and isn't thread.
import browser
import ../rules/stitch { Stitch }
import ../sketch/vector { Vector }
import ./pen { Pen, shade, stroke_with, trace_circle, trace_line }

// Faint lines where stitches are going to be.
pub fn paint_sketch(pen: Pen, stitches: [Stitch]) {
  for same_color in stitches.chunks_by(stitch => stitch.floss) {
    pen.begin_path()
    for stitch in same_color { trace_stitch(pen, stitch) }
    stroke_with(pen, shade(same_color[0].floss, -0.25, alpha: 0.6), 2.6)
  }
}

fn trace_stitch(pen: Pen, stitch: Stitch) {
  (up, down) = (Vector.at(stitch.up), Vector.at(stitch.down))
  if stitch.kind == :knot {
    trace_circle(pen, up.toward(down, 0.5), F64(stitch.kind.reach) - 3.0)
  } else {
    trace_line(pen, up, down)
  }
}
