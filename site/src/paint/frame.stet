// The linen and the wooden hoop that holds it. The light comes from the top left.
import browser
import math { tau }
import random
import ../sketch/vector { Vector }
import ./pen { Pen, fill_with, stroke_with, trace_circle, trace_line }

// The cloth is stretched over the inner ring, and the outer ring grips it.
const inner_radius = 692.0
const seam_radius = 724.0
const outer_radius = 762.0
const weave_gap = 5.5
const pinked_teeth = 150

pub fn paint_front(pen: Pen) {
  paint_linen(pen, "#e4d9c2")
  paint_shade(pen, seam_radius, 34.0, 0.34)
  paint_clasp(pen, 1.0)
  paint_ring(pen, seam_radius, outer_radius)
}

pub fn paint_back(pen: Pen) {
  paint_linen(pen, "#dccfb4")
  paint_shade(pen, inner_radius, 70.0, 0.5)
  paint_clasp(pen, -1.0)
  paint_ring(pen, seam_radius, outer_radius)
  paint_ring(pen, inner_radius, seam_radius)
  paint_pinked_edge(pen)
}

// The edge of the linen sticks out between the rings, and was trimmed with pinking shears.
fn paint_pinked_edge(pen: Pen) {
  pen.begin_path()
  for corner in 0..=2 * pinked_teeth {
    degrees = 180.0 * F64(corner) / F64(pinked_teeth)
    ripple = 4.0 * (7.0 * degrees.to_radians()).sin() + 3.0 * (3.0 * degrees.to_radians()).cos()
    place = Vector.heading(degrees) * (seam_radius + 13.0 + ripple + 13.0 * F64(corner % 2))
    pen.line_to(place.x, place.y)
  }

  trace_circle(pen, Vector {}, seam_radius - 2.0)
  pen.fill_style = "#e6dcc6"
  pen.fill(fill_rule: :evenodd)
  stroke_with(pen, "rgb(90 60 24 / 0.4)", 1.6)
  paint_edge(pen, seam_radius - 1.0, "rgb(70 40 14 / 0.45)")
}

fn paint_linen(pen: Pen, color: Str) {
  pen.save()
  pen.begin_path()
  trace_circle(pen, Vector {}, seam_radius + 2.0)
  fill_with(pen, color)
  pen.clip()

  // The seed is fixed, so that it's the same piece of linen each time.
  var rng = random.new(7)
  for grain in [Vector { x: 1.0 }, Vector { y: 1.0 }] {
    var offset = -seam_radius
    while offset < seam_radius {
      paint_yarn(pen, grain, offset, edit rng)
      offset += weave_gap
    }
  }

  glow = pen.create_linear_gradient(-500, -600, 500, 600)
  glow.add_color_stop(0, "rgb(255 252 240 / 0.3)")
  glow.add_color_stop(0.5, "rgb(255 252 240 / 0.04)")
  glow.add_color_stop(1, "rgb(90 64 30 / 0.1)")
  pen.fill_style = glow
  pen.fill_rect(-outer_radius, -outer_radius, 2.0 * outer_radius, 2.0 * outer_radius)
  pen.restore()
}

// One yarn of the weave, and a few of the thick places that linen has.
fn paint_yarn(pen: Pen, grain: Vector, offset: F64, edit rng: random.Rng) {
  middle = grain.turned() * offset
  pen.begin_path()
  trace_line(pen, middle - grain * seam_radius, middle + grain * seam_radius)
  stroke_with(pen, "rgb(116 92 56 / {0.07 + 0.08 * rng.float()})", 1.7)
  pen.begin_path()
  for _ in 0..5 {
    start = middle
      + grain.turned() * (weave_gap / 2.0)
      + grain * (seam_radius * (2.0 * rng.float() - 1.0))
    trace_line(pen, start, start + grain * (12.0 + 70.0 * rng.float()))
  }

  stroke_with(
    pen,
    if rng.chance(0.7) { "rgb(255 253 244 / 0.24)" } else { "rgb(130 104 64 / 0.1)" },
    2.8,
  )
}

// The shadow that a ring casts inward on the cloth.
fn paint_shade(pen: Pen, radius: F64, depth: F64, darkness: F64) {
  shadow =
    pen.create_radial_gradient(depth * 0.25, depth * 0.35, radius - depth * 1.3, 0, 0, radius)
  shadow.add_color_stop(0, "rgb(60 38 14 / 0)")
  shadow.add_color_stop(0.6, "rgb(60 38 14 / {darkness * 0.25})")
  shadow.add_color_stop(1, "rgb(60 38 14 / {darkness})")
  pen.begin_path()
  trace_circle(pen, Vector {}, radius + 1.0)
  pen.fill_style = shadow
  pen.fill()
}

fn paint_ring(pen: Pen, inside: F64, outside: F64) {
  wood = pen.create_linear_gradient(-600, -600, 600, 600)
  wood.add_color_stop(0, "#e8c48e")
  wood.add_color_stop(0.5, "#cf9f62")
  wood.add_color_stop(1, "#b37f46")
  pen.begin_path()
  trace_circle(pen, Vector {}, (inside + outside) / 2.0)
  pen.stroke_style = wood
  pen.line_width = outside - inside
  pen.stroke()

  var rng = random.new(11)
  for _ in 0..110 {
    start = tau * rng.float()
    pen.begin_path()
    pen.arc(
      0,
      0,
      inside + 2.0 + (outside - inside - 4.0) * rng.float(),
      start,
      start + 0.2 + rng.float(),
    )
    stroke_with(
      pen,
      if rng.chance(0.7) { "rgb(120 72 28 / 0.15)" } else { "rgb(255 238 200 / 0.22)" },
      1.0 + 1.6 * rng.float(),
    )
  }

  paint_edge(pen, inside + 1.0, "rgb(70 40 14 / 0.6)")
  paint_edge(pen, inside + 5.0, "rgb(255 240 210 / 0.3)")
  paint_edge(pen, outside - 5.0, "rgb(255 240 210 / 0.18)")
  paint_edge(pen, outside - 1.0, "rgb(90 52 18 / 0.55)")
}

fn paint_edge(pen: Pen, radius: F64, color: Str) {
  pen.begin_path()
  trace_circle(pen, Vector {}, radius)
  stroke_with(pen, color, 3.0)
}

// The brass screw that tightens the outer ring. Its head is on the right if `facing` is 1, and on
// the left if it's -1.
fn paint_clasp(pen: Pen, facing: F64) {
  pen.save()
  pen.scale(facing, 1)
  paint_brass(pen, -84.0, -803.0, 180.0, 14.0)
  paint_ridges(pen, -78.0, 88.0, -803.0, 14.0)
  paint_brass(pen, -104.0, -770.0, 208.0, 22.0)
  paint_brass(pen, -48.0, -820.0, 28.0, 64.0)
  paint_brass(pen, 20.0, -820.0, 28.0, 64.0)
  paint_brass(pen, 84.0, -819.0, 54.0, 46.0)
  paint_ridges(pen, 92.0, 134.0, -817.0, 42.0)
  pen.restore()
}

fn paint_brass(pen: Pen, left: F64, top: F64, width: F64, height: F64) {
  brass = pen.create_linear_gradient(0, top, 0, top + height)
  brass.add_color_stop(0, "#c9a24c")
  brass.add_color_stop(0.28, "#fbeab0")
  brass.add_color_stop(0.6, "#c09438")
  brass.add_color_stop(1, "#77561a")
  pen.begin_path()
  pen.round_rect(left, top, width, height, 6.0)
  pen.fill_style = brass
  pen.fill()
  stroke_with(pen, "rgb(60 40 8 / 0.55)", 1.5)
}

fn paint_ridges(pen: Pen, left: F64, right: F64, top: F64, height: F64) {
  pen.begin_path()
  var x = left
  while x < right {
    trace_line(pen, Vector { x, y: top + 1.0 }, Vector { x, y: top + height - 1.0 })
    x += 6.5
  }

  stroke_with(pen, "rgb(70 46 8 / 0.4)", 1.8)
}
