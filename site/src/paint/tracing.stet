// Stitches as the SVG paths that are printed, in the cloth's own units.
import ../rules/stitch { Stitch }

// A line from hole to hole for each stitch that isn't a knot.
pub fn stitch_lines(stitches: [Stitch]) -> Text {
  lines = stitches.filter(stitch => stitch.kind != :knot)
  lines.map(it => "M{it.up.x} {it.up.y}L{it.down.x} {it.down.y}").join("")
}
