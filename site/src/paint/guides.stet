// What's shown on the cloth to guide the eye, and isn't thread.
import browser
import ../rules/floss { Floss }
import ../rules/stitch { Stitch }
import ../sketch/vector { Vector }
import ./pen { Pen, shade, stroke_with, trace_circle, trace_line }

// Faint lines where stitches are going to be.
pub fn paint_sketch(pen: Pen, stitches: [Stitch]) {
  for same_color in stitches.chunks_by(stitch => stitch.floss) {
    pen.begin_path()
    for stitch in same_color { trace_stitch(pen, stitch) }
    stroke_with(pen, shade(same_color[0].floss, -0.25, alpha: 0.6), 2.6)
  }
}

// A pale veil with a dark edge, which stands out on thread of any color.
pub fn paint_highlight(pen: Pen, stitches: [Stitch]) {
  pen.begin_path()
  for stitch in stitches { trace_stitch(pen, stitch) }
  stroke_with(pen, "rgb(28 48 52 / 0.55)", 20.0)
  stroke_with(pen, "rgb(255 255 255 / 0.7)", 13.0)
}

// A ring that's wider than a knot, round a dot on the hole itself.
pub fn paint_first_hole(pen: Pen, hole: Vector) {
  pen.begin_path()
  trace_circle(pen, hole, 36.0)
  trace_circle(pen, hole, 0.5)
  stroke_with(pen, "white", 11.0)
  stroke_with(pen, "#1c3034", 6.0)
}

fn trace_stitch(pen: Pen, stitch: Stitch) {
  (up, down) = (Vector.at(stitch.up), Vector.at(stitch.down))
  if stitch.kind == :knot {
    trace_circle(pen, up.toward(down, 0.5), F64(stitch.kind.reach) - 3.0)
  } else {
    trace_line(pen, up, down)
  }
}

// The flat shape of a stitch.
pub fn paint_silhouette(pen: Pen, floss: Floss, from: Vector, to: Vector, width: F64) {
  pen.begin_path()
  trace_line(pen, from, to)
  stroke_with(pen, shade(floss, -0.3), width)
}
