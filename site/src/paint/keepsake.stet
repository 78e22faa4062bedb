// A picture of both sides and the thread that they need, to keep or to send to someone.
import browser
import ../rules/floss { Floss }
import ../rules/plan { Plan }
import ../rules/stitch { Stitch }
import ../rules/usage { longest_first }
import ../sketch/vector { Vector }
import ../wording { in_centimeters }
import ./marks { Mark }
import ./pen { Pen, fit }
import ./reverse { marks_by_stitch }
import ./scenes
import ./silk { paint_strand }

const hoop_size = 1200.0
const margin = 60.0
const columns = 6
const row_height = 56.0

pub fn paint_keepsake(canvas: HTMLCanvasElement, front: [Stitch], plan: Plan) {
  list = captions(plan)
  canvas.width = 2.0 * (hoop_size + margin)
  canvas.height = hoop_size + 2.0 * margin + row_height * F64(list.size.ceil_div(columns))
  pen = canvas.get_context("2d") else return
  pen.fill_style = "#22393c"
  pen.fill_rect(0, 0, canvas.width, canvas.height)
  paint_side(pen, margin, [Mark.front_frame] + scenes.stitch_marks(front))
  paint_side(pen, margin + hoop_size, [Mark.back_frame] + marks_by_stitch(plan).flatten())
  pen.reset_transform()
  for i, (floss, words) in list {
    x = 2.0 * margin + F64(i % columns) * 2.0 * hoop_size / F64(columns)
    paint_caption(pen, floss, words, Vector {
      x,
      y: hoop_size + 1.5 * margin + F64(i / columns) * row_height,
    })
  }
}

fn paint_side(pen: Pen, left: F64, marks: [Mark]) {
  fit(pen, hoop_size, left: left, top: margin)
  for mark in marks { mark.paint(pen) }
}

fn captions(plan: Plan) -> List<(Floss, Text)> {
  longest_first(plan)
    .map(usage => (usage.floss, "{usage.floss.title}, {in_centimeters(usage.needed_mm)} cm"))
}

fn paint_caption(pen: Pen, floss: Floss, words: Str, place: Vector) {
  paint_strand(pen, floss, place, place + Vector { x: 44.0 }, 18.0)
  pen.font = "30px Georgia, serif"
  pen.text_baseline = :middle
  pen.fill_style = "#f4ecd9"
  pen.fill_text(words, place.x + 70.0, place.y)
}
