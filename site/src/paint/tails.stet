// The cut ends of thread on the back.
import browser
import ../rules/floss { Floss }
import ../rules/thread { tail_length }
import ../sketch/vector { Vector }
import ./pen { Pen, shade, stroke_with, trace_line }
import ./silk { paint_knot, paint_strand, shadow_color, shadow_offset, wobble }

const joints = 12
const tucked_length = 14.0

// A tidy tail is woven under its neighbors, so only a stub of it shows.
pub fn paint_tail(pen: Pen, floss: Floss, hole: Vector, is_tucked: Bool) {
  if is_tucked {
    paint_strand(pen, floss, hole, hole + Vector.heading(360.0 * wobble(hole)) * tucked_length, 7.0)
  } else {
    paint_loose_end(pen, floss, curl_from(hole))
  }

  paint_knot(pen, floss, hole, 7.0)
}

// Each tail goes its own way, and curls more toward its end.
fn curl_from(hole: Vector) -> List<Vector> {
  bend = 30.0 * (wobble(hole * 2.0) - 0.5)
  var path: List<Vector> = [hole], degrees = 360.0 * wobble(hole)
  for joint in 0..joints {
    degrees += bend * F64(joint) / 6.0 + 13.0 * (F64(joint) * 0.8 + bend).sin()
    path.push(path[joint] + Vector.heading(degrees) * (F64(tail_length) / F64(joints)))
  }

  path
}

fn paint_loose_end(pen: Pen, floss: Floss, path: [Vector]) {
  trace_path(pen, path[..joints], shadow_offset * 2.0)
  stroke_with(pen, shadow_color, 8.0)
  trace_path(pen, path[..joints], Vector {})
  stroke_with(pen, shade(floss, -0.3), 7.0)
  stroke_with(pen, shade(floss, 0.0), 5.0)
  stroke_with(pen, shade(floss, 0.3, alpha: 0.6), 1.6)

  // The plies come apart where the thread was cut.
  last = path[joints] - path[joints - 1]
  pen.begin_path()
  for spread in [-0.4, 0.0, 0.45] {
    trace_line(pen, path[joints - 1], path[joints] + last.turned() * spread)
  }

  stroke_with(pen, shade(floss, -0.08), 2.6)
}

fn trace_path(pen: Pen, path: [Vector], offset: Vector) {
  pen.begin_path()
  for place in path { pen.line_to(place.x + offset.x, place.y + offset.y) }
}
