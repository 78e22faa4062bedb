// Finds the stroke that someone is pointing at.
import ../rules/cloth { Point }
import ../rules/run { Run }
import ./motifs { spokes }
import ./vector { Vector }

// `strokes` has the runs of each stroke. This gives the top one at the point, or failing that, one
// that's within about `slop` of it, since a stem is hard to hit.
pub fn stroke_at(point: Point, slop: F64, strokes: [List<Run>]) -> Size? {
  for offset in [Vector {}]
      + spokes(8, slop / 3.0)
      + spokes(8, slop * 2.0 / 3.0)
      + spokes(8, slop) {
    probe = (Vector.at(point) + offset).nearest_point()
    found = strokes.find_last_where(runs => runs.any(run => run.covers(probe)))
    if found is not none { return found }
  }

  none
}
