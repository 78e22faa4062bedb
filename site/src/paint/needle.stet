// The needle at work, with its thread trailing from the eye.
import browser
import ../rules/floss { Floss }
import ../sketch/vector { Vector }
import ./pen { Pen, shade, stroke_with, trace_line }

const length = 190.0

// The needle leans away from the sides, and is shorter near the top, so that it stays in the
// picture.
pub fn paint_needle(pen: Pen, floss: Floss, tip: Vector) {
  lean = Vector.heading(-60.0 - tip.x * 0.09)
  eye = tip + lean * (length * min(1.0, 1.0 + (tip.y + 450.0) / 700.0))
  pen.begin_path()
  trace_line(pen, tip, eye + Vector { x: 50.0, y: 75.0 })
  stroke_with(pen, "rgb(40 26 10 / 0.16)", 7.0)
  paint_slack(pen, floss, tip, eye - lean * 12.0)
  paint_steel(pen, tip, eye)
}

fn paint_slack(pen: Pen, floss: Floss, tip: Vector, eye: Vector) {
  pen.begin_path()
  pen.move_to(tip.x, tip.y)
  pen.bezier_curve_to(tip.x - 110.0, tip.y - 30.0, eye.x - 130.0, eye.y - 20.0, eye.x, eye.y)
  pen.quadratic_curve_to(eye.x + 45.0, eye.y + 10.0, eye.x + 40.0, eye.y + 70.0)
  stroke_with(pen, shade(floss, -0.3), 7.0)
  stroke_with(pen, shade(floss, 0.1), 4.5)
}

fn paint_steel(pen: Pen, tip: Vector, eye: Vector) {
  side = (eye - tip).unit().turned() * 4.5
  pen.begin_path()
  for corner in [
    tip,
    tip.toward(eye, 0.3) + side * 0.8,
    eye + side,
    eye - side,
    tip.toward(eye, 0.3) - side * 0.8,
  ] {
    pen.line_to(corner.x, corner.y)
  }

  pen.close_path()
  pen.fill_style = "#e9edf1"
  pen.fill()
  stroke_with(pen, "#59626d", 2.0)
  pen.begin_path()
  trace_line(pen, tip.toward(eye, 0.86), tip.toward(eye, 0.96))
  stroke_with(pen, "#3a414a", 3.0)
}
