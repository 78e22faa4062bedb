import ../rules/helpers { at }

fn begin() -> Gesture {
  Gesture { pointer: 1, slop: 30, stroke: Stroke { floss: :ink, nib: :line, points: [at(0, 0)] } }
}

test "a gesture ignores a shake" {
  var gesture = begin()
  for x in [29, 30, 38, 39] { gesture.move_to(at(x, 0)) }
  expect gesture.strokes().map(stroke => stroke.points) == [[at(0, 0), at(30, 0), at(39, 0)]]
}

test "a very long scribble comes in parts that join, and doesn't end in a knot" {
  var gesture = begin()
  for i in 1..max_points - 1 { gesture.move_to(at(i % 2 * 100, 0)) }
  expect gesture.full_parts.is_empty()
  gesture.move_to(at(0, 200))
  expect gesture.strokes().map(stroke => stroke.points.size) == [max_points]
  gesture.move_to(at(0, 300))
  expect gesture.strokes()[1..].map(stroke => stroke.points) == [[at(0, 200), at(0, 300)]]
}

test "a scribble of any length has every point, in order" {
  moves = each(0, 1, 998, 999, 1000, 1997, 1998, 1999, 2500, 10_000)
  path = List.filled_by(moves + 1, i => at(i % 2 * 100, i / 20))
  var gesture = begin()
  for point in path[1..] { gesture.move_to(point) }

  // Each part begins at the last point of the one before.
  var joined: List<Point> = [path[0]]
  for stroke in gesture.strokes() {
    expect stroke.points.first() == joined.last()
    joined.extend(stroke.points[1..])
  }

  expect joined == path
}
