// A stroke that's still being drawn.
import ../rules/cloth { Point, distance }
import ./stroke { Stroke, max_points }

// Points that are closer than this would only record the shake of a hand.
const point_gap = 9

// `pointer` is the mouse, pen or finger that's drawing. Until it has gone `slop` from where it went
// down, it's making a tap.
pub data Gesture { pointer: Int, slop: Int, stroke: Stroke }

pub fn Gesture.move_to(edit self, point: Point) {
  points = @stroke.points
  gap = if points.size == 1 { max(@slop, point_gap) } else { point_gap }
  if distance(points[points.size - 1], point) < gap or @is_full() { return }
  @stroke = Stroke { ..@stroke, points: points + [point] }
}

pub fn Gesture.is_full(self) -> Bool { @stroke.points.size == max_points }

test "a gesture ignores a shake, and stops growing when it's full" {
  start = Stroke { floss: :ink, nib: :line, points: [Point { x: 0, y: 0 }] }
  var gesture = Gesture { pointer: 1, slop: 30, stroke: start }
  for x in [29, 30, 38, 39] { gesture.move_to(Point { x, y: 0 }) }
  expect gesture.stroke.points.map(point => Int(point.x)) == [0, 30, 39]
  for i in 0..max_points { gesture.move_to(Point { x: i % 2 * 100, y: 0 }) }
  expect gesture.is_full()
}
