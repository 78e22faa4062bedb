// Small helpers for drawing on a canvas in the cloth's own units.
import browser
import math { tau }
import ../rules/floss { Floss }
import ../sketch/vector { Vector }

pub type Pen = CanvasRenderingContext2D

// A picture of the hoop is a square that reaches this far from the middle.
pub const view_radius = 830.0

// Makes the pen draw a hoop in a square of the canvas, whose corner and size are in pixels.
pub fn fit(pen: Pen, size: F64, left: F64 = 0.0, top: F64 = 0.0) {
  scale = size / (2.0 * view_radius)
  pen.set_transform(scale, 0, 0, scale, left + size / 2.0, top + size / 2.0)
  pen.line_cap = :round
  pen.line_join = :round
}

pub fn wipe(pen: Pen) {
  pen.clear_rect(-view_radius, -view_radius, 2.0 * view_radius, 2.0 * view_radius)
}

pub fn trace_line(pen: Pen, from: Vector, to: Vector) {
  pen.move_to(from.x, from.y)
  pen.line_to(to.x, to.y)
}

pub fn trace_circle(pen: Pen, center: Vector, radius: F64) {
  pen.move_to(center.x + radius, center.y)
  pen.arc(center.x, center.y, radius, 0, tau)
}

pub fn stroke_with(pen: Pen, color: Str, width: F64) {
  pen.stroke_style = color
  pen.line_width = width
  pen.stroke()
}

pub fn fill_with(pen: Pen, color: Str) {
  pen.fill_style = color
  pen.fill()
}

// The floss's color, mixed with white up to a `light` of 1, or with black down to -1.
pub fn shade(floss: Floss, light: F64, alpha: F64 = 1.0) -> Text {
  "rgb({mix(floss.red, light)} {mix(floss.green, light)} {mix(floss.blue, light)} / {alpha})"
}

fn mix(channel: Int, light: F64) -> Int {
  room = if light > 0.0 { 255 - channel } else { channel }
  channel + (F64(room) * light).to_int_clamped(-255, 255)
}

expect shade(:pine, 0.0) == "rgb(30 84 62 / 1)"

expect shade(:pine, -0.5, alpha: 0.5) == "rgb(15 42 31 / 0.5)"
  and shade(:pine, 1.0) == "rgb(255 255 255 / 1)"
