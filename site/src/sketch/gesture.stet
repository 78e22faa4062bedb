// A stroke that's still being drawn.
import ../rules/cloth { Point, distance }
import ./stroke { Stroke, max_points }

// Points that are closer than this would only record the shake of a hand.
const point_gap = 9

// `pointer` is the mouse, pen or finger that's drawing. Until it has gone `slop` from where it went
// down, it's making a tap. A scribble that's too long for one stroke goes on in another, so
// `stroke` is the part that's being drawn, and `full_parts` are those before it.
pub data Gesture { pointer: Int, slop: Int, stroke: Stroke, full_parts: List<Stroke> = [] }

pub fn Gesture.move_to(edit self, point: Point) {
  points = @stroke.points
  gap = if points.size == 1 { max(@slop, point_gap) } else { point_gap }
  if distance(points[points.size - 1], point) < gap { return }
  @stroke = Stroke { ..@stroke, points: points + [point] }
  if @stroke.points.size < max_points { return }
  @full_parts.push(replace(edit @stroke, Stroke { ..@stroke, points: [point] }))
}

// What there is to sew when the pointer is lifted. The last scrap of a scribble isn't a knot.
pub fn Gesture.strokes(self) -> List<Stroke> {
  if not @full_parts.is_empty() and @stroke.is_tap() {
    @full_parts
  } else {
    @full_parts + [@stroke]
  }
}
