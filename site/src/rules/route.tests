import ./helpers { at, sewn }

// Two stitches in a line, with `gap` between the holes. Each hides the nearest 5 of that, but
// for its very edge, which adds 1 to what's bare.
fn pair(floss: Floss, gap: Int) -> List<Stitch> {
  [sewn(at(-40, 0), at(0, 0), floss: floss), sewn(at(gap, 0), at(gap + 40, 0), floss: floss)]
}

fn count_threads(front: [Stitch], allowance: Allowance, is_tidy: Bool = false) -> Int {
  route(front[0].floss, front, Cover(front), Habits { allowance, is_tidy }).size
}

test "a dark thread is carried over just what's allowed, and cut at any more" {
  expect count_threads(pair(:ink, 109), 100) == 1
  expect count_threads(pair(:ink, 109), 99) == 2
}

test "a pale thread is carried over any amount of bare cloth" {
  expect count_threads(pair(:butter, 900), 0) == 1
}

test "a dark thread is carried behind another color's stitches" {
  hidden = pair(:ink, 200) + [sewn(at(0, 0), at(200, 0), floss: :blush)]
  expect count_threads(hidden, 0) == 1
  expect count_threads(pair(:ink, 200), 0) == 2
}

test "a tidy embroiderer cuts when the carry is longer than two tails" {
  expect count_threads(pair(:butter, 300), 0, is_tidy: true) == 1
  expect count_threads(pair(:butter, 301), 0, is_tidy: true) == 2
}

test "the needle never comes up through the hole that it has just gone down" {
  expect count_threads(pair(:butter, 0), 1000) == 2
}

test "a color with no stitches has no threads" {
  front = pair(:ink, 50)
  expect route(:sky, front, Cover(front), Habits { allowance: 0, is_tidy: false }).is_empty()
}
