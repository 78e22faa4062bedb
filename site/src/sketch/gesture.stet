// A stroke that's still being drawn.
import ../rules/cloth { Point, distance }
import ./stroke { Stroke, max_points }

// Points that are closer than this would only record the shake of a hand.
const point_gap = 9

// `pointer` is the mouse, pen or finger that's drawing. Until it has gone `slop` from where it went
// down, it's making a tap.
pub data Gesture { pointer: Int, slop: Int, stroke: Stroke, is_continued: Bool = false }

// A very long scribble is sewn in parts. This returns a part when it's full, and begins the next.
pub fn Gesture.move_to(edit self, point: Point) -> Stroke? {
  points = @stroke.points
  gap = if points.size == 1 { max(@slop, point_gap) } else { point_gap }
  if distance(points[points.size - 1], point) < gap { return none }
  @stroke = Stroke { ..@stroke, points: points + [point] }
  if @stroke.points.size < max_points { return none }
  @is_continued = true
  replace(edit @stroke, Stroke { ..@stroke, points: [point] })
}

// What there is to sew when the pointer is lifted. The last scrap of a scribble isn't a knot.
pub fn Gesture.remainder(self) -> Stroke? {
  if @is_continued and @stroke.is_tap() { none } else { @stroke }
}
