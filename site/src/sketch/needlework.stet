// Chooses the stitch that suits a stroke.
import ../rules/run { Run }
import ./curve { Curve }
import ./needle { stitch_between }
import ./satin { satin_runs }
import ./stem { stem_runs }
import ./stroke { Stroke }
import ./vector { Vector }

pub fn runs_of(stroke: Stroke) -> List<Run> {
  if stroke.is_tap() { return knot_runs(stroke) }
  if stroke.nib == :line {
    stem_runs(Curve(stroke.points), stroke.floss)
  } else {
    satin_runs(stroke)
  }
}

// A French knot goes down just beside the hole that it came up through. The holes lie a little
// toward the middle of the hoop, so that both are on the cloth even at its rim.
fn knot_runs(stroke: Stroke) -> List<Run> {
  if not stroke.points[0].is_on_cloth() { return [] }
  place = Vector.at(stroke.points[0])
  outward = Vector.heading(place.degrees())
  knot = stitch_between(place - outward, place - outward * 5.0, stroke.floss, :knot) else return []
  [Run(knot)]
}
