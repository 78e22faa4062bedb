import ../rules/helpers { at }

fn begin() -> Gesture {
  Gesture { pointer: 1, slop: 30, stroke: Stroke { floss: :ink, nib: :line, points: [at(0, 0)] } }
}

test "a gesture ignores a shake" {
  var gesture = begin()
  for x in [29, 30, 38, 39] { expect gesture.move_to(at(x, 0)) is none }
  expect gesture.remainder()?.points == [at(0, 0), at(30, 0), at(39, 0)]
}

test "a very long scribble comes in parts that join, and doesn't end in a knot" {
  var gesture = begin()
  for i in 1..max_points - 1 { expect gesture.move_to(at(i % 2 * 100, 0)) is none }
  expect gesture.move_to(at(0, 200))?.points.size == max_points
  expect gesture.remainder() is none
  _ = gesture.move_to(at(0, 300))
  expect gesture.remainder()?.points == [at(0, 200), at(0, 300)]
}
