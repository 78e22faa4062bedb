// Paints thread so that it looks round, twisted and glossy.
import browser
import ../rules/floss { Floss }
import ../rules/stitch { Stitch }
import ../sketch/vector { Vector }
import ./pen { Pen, fill_with, shade, stroke_with, trace_circle, trace_line }

pub const shadow_color = "rgb(52 34 12 / 0.2)"
pub const shadow_offset = Vector { x: 1.6, y: 2.6 }
const knot_shadow_color = "rgb(52 34 12 / 0.3)"
const toward_light = Vector { x: -0.6, y: -0.8 }
const twist_gap = 9.0

pub fn paint_stitch(pen: Pen, stitch: Stitch) {
  (up, down) = (Vector.at(stitch.up), Vector.at(stitch.down))
  reach = F64(stitch.kind.reach)
  if stitch.kind == :knot {
    paint_french_knot(pen, stitch.floss, up, down, reach)
  } else {
    paint_strand(pen, stitch.floss, up, down, 2.0 * reach)
  }
}

// A straight piece of thread that rises from one hole and dips into another.
pub fn paint_strand(pen: Pen, floss: Floss, from: Vector, to: Vector, width: F64) {
  pen.begin_path()
  trace_line(pen, from + shadow_offset, to + shadow_offset)
  stroke_with(pen, shadow_color, width + 1.5)
  pen.begin_path()
  trace_line(pen, from, to)
  stroke_with(pen, shade(floss, -0.3), width)
  pen.stroke_style = sheen(pen, floss, from, to)
  pen.line_width = width * 0.7
  pen.stroke()
  paint_twist(pen, floss, from, to, width)
}

// Thread shines most where it arches toward the light, and that depends on which way it lies.
fn sheen(pen: Pen, floss: Floss, from: Vector, to: Vector) -> CanvasGradient {
  facing = (to - from).unit().dot(toward_light)
  peak = 0.5 + 0.14 * facing + 0.05 * (wobble(from) - 0.5)
  gloss = 0.2 + 0.2 * facing.abs() + 0.1 * wobble(to)
  gradient = pen.create_linear_gradient(from.x, from.y, to.x, to.y)
  gradient.add_color_stop(0, shade(floss, -0.2))
  gradient.add_color_stop(peak - 0.22, shade(floss, 0.02))
  gradient.add_color_stop(peak, shade(floss, gloss))
  gradient.add_color_stop(peak + 0.22, shade(floss, 0.02))
  gradient.add_color_stop(1, shade(floss, -0.2))
  gradient
}

// The grooves between the plies.
fn paint_twist(pen: Pen, floss: Floss, from: Vector, to: Vector, width: F64) {
  along = (to - from).unit()
  groove = along * 4.0 + along.turned() * (width * 0.33)
  pen.begin_path()
  var gone = 3.0 + twist_gap * wobble(from)
  while gone < (to - from).length() - 3.0 {
    trace_line(pen, from + along * gone - groove, from + along * gone + groove)
    gone += twist_gap
  }

  stroke_with(pen, shade(floss, -0.5, alpha: 0.22), 1.1)
}

// A French knot lies over both of its holes. It has to fill all the cloth that it counts as hiding,
// or a dark thread could be carried behind cloth that looks bare.
fn paint_french_knot(pen: Pen, floss: Floss, up: Vector, down: Vector, reach: F64) {
  pen.begin_path()
  trace_line(pen, up + shadow_offset * 1.5, down + shadow_offset * 1.5)
  stroke_with(pen, knot_shadow_color, 2.0 * reach)
  pen.begin_path()
  trace_line(pen, up, down)
  stroke_with(pen, shade(floss, -0.32), 2.0 * reach)
  paint_coils(pen, floss, up.toward(down, 0.5), reach)
}

// The round knot that fastens a tail.
pub fn paint_knot(pen: Pen, floss: Floss, center: Vector, radius: F64) {
  pen.begin_path()
  trace_circle(pen, center + shadow_offset * 1.5, radius + 0.5)
  fill_with(pen, knot_shadow_color)
  pen.begin_path()
  trace_circle(pen, center, radius * 0.95)
  fill_with(pen, shade(floss, -0.32))
  paint_coils(pen, floss, center, radius)
}

// A ring of coils that were wound round the needle, each lying over the last.
fn paint_coils(pen: Pen, floss: Floss, center: Vector, radius: F64) {
  for coil in 0..4 {
    outward = Vector.heading(360.0 * wobble(center) + 90.0 * F64(coil))
    paint_coil(pen, floss, center + outward * (radius * 0.3), outward.degrees(), radius)
  }
}

fn paint_coil(pen: Pen, floss: Floss, middle: Vector, degrees: F64, size: F64) {
  light = 0.12 * Vector.heading(degrees).dot(toward_light)
  pen.begin_path()
  pen.arc(
    middle.x,
    middle.y,
    size * 0.45,
    (degrees - 95.0).to_radians(),
    (degrees + 70.0).to_radians(),
  )
  stroke_with(pen, shade(floss, -0.3), size * 0.66)
  stroke_with(pen, shade(floss, light), size * 0.46)
  stroke_with(pen, shade(floss, 0.3 + light, alpha: 0.7), size * 0.14)
}

// A number from 0 to 1 that looks random, but is always the same for the same place. It keeps
// neighboring threads from looking machine-made.
pub fn wobble(place: Vector) -> F64 {
  ((place.x * 12.9898 + place.y * 78.233).sin() * 43758.5453).floor_mod(1.0)
}
