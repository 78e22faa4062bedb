import ../rules/cloth { Point, distance }
import ../rules/cover { Cover }
import ../rules/habits { Habits }
import ../rules/helpers { at }
import ../rules/plan { Plan }
import ../rules/run { front_of }
import ./stroke { Width }

fn sew(nib: Nib, points: List<Point>, width: Width = 10) -> List<Stitch> {
  front_of(satin_runs(Stroke { floss: :poppy, nib, width, points }))
}

fn course(stitch: Stitch) -> Vector { Vector.at(stitch.down) - Vector.at(stitch.up) }

test "a stroke's threads are parallel, but for rounding to holes, and none is long" (
  nib: Nib,
  width: Width,
  a: Point,
  b: Point,
  c: Point,
) {
  grain =
    Vector.heading(bearing(Stroke { floss: :poppy, nib, points: [a, b, c] }) + slant_degrees(nib))
  for stitch in sew(nib, [a, b, c], width: width) {
    expect course(stitch).dot(grain.turned()).abs() < 1.5
    expect distance(stitch.up, stitch.down) <= 192
  }
}

type Reach = Int where -200 <= it <= 200

// A stitch's row is found from where it lies, and they're 0.6 mm apart.
test "a shape with at most one stitch in each row is one run, even if the rim cuts it" (
  nib: Nib,
  width: Width,
  start: (Reach, Reach),
  onward: List<(Reach, Reach)>,
) {
  (x, y) = (3 * start.0, 3 * start.1)
  points = [at(x, y)] + onward[..min(onward.size, 3)].map(it => at(x + it.0, y + it.1))
  stroke = Stroke { floss: :poppy, nib, width, points }
  across = Vector.heading(bearing(stroke) + slant_degrees(nib)).turned()
  runs = satin_runs(stroke)
  rows = front_of(runs).map(it => (Vector.at(it.up).dot(across) / 6.0).round().to_int_clamped())
  expect (runs.size <= 1) == (Set.of(rows).size == rows.size)
}

test "a band hides all the cloth inside its width, and none that's well outside it" {
  cover = Cover(sew(:band, [at(-200, 0), at(200, 0)]))
  for x in -200..=200 {
    expect every y in -46..=46 { not cover.is_bare(at(x, y)) }
    expect cover.is_bare(at(x, 56)) and cover.is_bare(at(x, -56))
  }
}

fn width_at(x: Int, cover: Cover) -> Int {
  var width = 0
  for y in -100..=100 {
    if not cover.is_bare(at(x, y)) { width += 1 }
  }

  width
}

test "a leaf is pointed at both ends, and a petal is round at its far end" {
  leaf = Cover(sew(:leaf, [at(0, 0), at(300, 0)]))
  expect width_at(10, leaf) < 35 and 95 < width_at(130, leaf) < 110 and width_at(290, leaf) < 25
  petal = Cover(sew(:petal, [at(0, 0), at(180, 0)]))
  expect width_at(10, petal) < 35 and width_at(130, petal) > 90 and width_at(170, petal) > 50
  expect width_at(190, petal) == 0
}

test "a ring is left open in the middle" {
  cover = Cover(sew(:band, [
    at(0, -200), at(200, -200), at(200, 200), at(-200, 200), at(-200, -200), at(0, -200),
  ]))
  expect cover.is_bare(at(0, 0))
  expect [at(200, 0), at(-200, 0), at(0, 200), at(0, -200)].all(point => not cover.is_bare(point))
}

test "a long petal is laid like bricks, with no bare cloth at the joins" {
  stitches = sew(:petal, [at(-400, 0), at(400, 0)])
  expect stitches.count(stitch => stitch.up.y == 0) > 5
  expect Cover(stitches).bare_length(at(-390, 0), at(390, 0)) == 0
}

test "satin goes right up to the rim" {
  expect not Cover(sew(:band, [at(500, 0), at(900, 0)])).is_bare(at(675, 0))
}

test "a wide fill is sewn in columns, so its back takes little more thread than its front" {
  points = List.filled_by(10, i => at(if i % 2 == 0 { -300 } else { 300 }, 30 * i))
  runs = satin_runs(Stroke { floss: :sky, nib: :band, width: 12, points })
  skein = Plan(runs, Habits { allowance: 0, is_tidy: false }).skein(:sky)
  expect skein.back_length() < skein.front_length() * 115 / 100
}
