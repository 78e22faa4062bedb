// Stitches as the SVG paths that are printed, in the cloth's own units.
import ../rules/cloth { distance }
import ../rules/stitch { Stitch }
import ../sketch/vector { Vector }

const cell_size = 20

// A line from hole to hole for each stitch that isn't a knot.
pub fn stitch_lines(stitches: [Stitch]) -> Text {
  lines = stitches.filter(stitch => stitch.kind != :knot)
  lines.map(it => "M{it.up.x} {it.up.y}L{it.down.x} {it.down.y}").join("")
}

// The rough shape of the whole piece, as rows of the 2 mm squares that its stitches pass through.
// Every step's map repeats this, so it mustn't grow with the number of stitches.
pub fn rough_shape(stitches: [Stitch]) -> Text {
  var cells = Set<(Int, Int)>()
  for stitch in stitches {
    parts = distance(stitch.up, stitch.down).ceil_div(cell_size)
    for part in 0..=parts {
      place = Vector.at(stitch.up).toward(Vector.at(stitch.down), F64(part) / F64(parts))
      point = place.nearest_point()
      cells.add((Int(point.x).floor_div(cell_size), Int(point.y).floor_div(cell_size)))
    }
  }

  var path = ""
  for (column, row) in cells {
    if cells.has((column - 1, row)) { continue }
    var count = 1
    while cells.has((column + count, row)) { count += 1 }
    width = count * cell_size
    path.add("M{column * cell_size} {row * cell_size}h{width}v{cell_size}h-{width}z")
  }

  path
}
