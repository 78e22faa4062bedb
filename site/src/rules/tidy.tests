import ./helpers { at, dash, run_of, sewn }
import ./order { drawn_order, sewing_order }
import ./stitch { Kind }

test "runs that were drawn all over the hoop are sewn from each to its neighbor" {
  runs = [dash(0), dash(300), dash(100), dash(400), dash(200)]
  expect drawn_order(runs) == [0, 1, 2, 3, 4]
  expect nearest_first(runs) == [0, 2, 4, 1, 3]
}

test "a near run waits for one that it lies on, even of another color" {
  long = Run(sewn(at(600, 0), at(100, 0), floss: :sky))
  runs = [dash(0), dash(-300), dash(-600, floss: :sky), long, dash(100)]
  expect nearest_first(runs) == [0, 2, 1, 3, 4]
}

test "a run is sewn from its first stitch, even if its last is nearer" {
  for kind in [Kind.satin, :stem] {
    far_to_near =
      run_of([sewn(at(200, 0), at(200, 30), kind: kind), sewn(at(100, 0), at(100, 30), kind: kind)])
    runs = [dash(0), far_to_near]
    xs = sewing_order(nearest_first(runs), runs).map(stitch => Int(stitch.up.x))
    expect xs == [0, 200, 100]
  }
}

expect nearest_first([]).is_empty()
