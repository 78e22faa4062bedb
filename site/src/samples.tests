// Small pieces whose threads and steps have been worked out by hand.
import ./rules/floss { Floss }
import ./sketch/motifs { at, knot, line }
import ./sketch/stroke { Stroke }

pub fn knots_along(floss: Floss, xs: [F64]) -> List<Stroke> { xs.map(x => knot(floss, at(x, 0))) }

pub fn thirteen_knots() -> List<Stroke> {
  knots_along(:butter, List.filled_by(13, i => 45.0 * F64(i + 1)))
}

pub fn two_lines() -> List<Stroke> {
  [line(:sage, [at(-200, 0), at(200, 0)]), line(:sage, [at(200, 100), at(-200, 100)])]
}

pub fn two_leaves() -> List<Stroke> {
  [-250.0, 50.0].map(x => Stroke {
    ..line(:sage, [at(x, 0), at(x + 200.0, 0)]),
    nib: :leaf,
    width: 4,
  })
}

pub fn knot_and_long_line() -> List<Stroke> {
  [knot(:sage, at(-600, 100)), line(:sage, [at(-600, 0), at(600, 0)])]
}

pub fn knots_in_three_groups() -> List<Stroke> {
  knots_along(:butter, [-600, -280, -250, -220, -190, -160, -130, -100, 100, 130, 160, 190])
}

pub fn ivory_and_poppy() -> List<Stroke> {
  [knot(:ivory, at(-500, 0)), knot(:ivory, at(500, 0)), knot(:poppy, at(300, -400))]
}

pub fn poppy_butter_poppy() -> List<Stroke> {
  [knot(:poppy, at(100, 0)), knot(:butter, at(0, 200)), knot(:poppy, at(200, 0))]
}

// Each knot takes 12.4 mm. Along this row, it comes up 0.1 mm short of its place, and goes down
// 0.5 mm short of it.
pub fn sky_knots() -> List<Stroke> { knots_along(:sky, [100, 600, 200]) }

// Two stitches of 3.9 mm, whose holes are 20 mm apart. They hide about 0.5 mm each of that.
pub fn poppy_dashes() -> List<Stroke> {
  [line(:poppy, [at(62, 300), at(100, 300)]), line(:poppy, [at(300, 300), at(338, 300)])]
}

// Five Poppy dashes in a row, each of one stitch. From one to the next, there are 1.5, 9.5, 10.5
// and 24.5 mm of bare cloth.
pub fn five_dashes() -> List<Stroke> {
  [-400.0, -337.0, -194.0, -41.0, 252.0].map(x => line(:poppy, [at(x, 300), at(x + 38.0, 300)]))
}

// Butter takes 7.5 cm, and the other three take 4.3 cm each.
pub fn three_way_tie() -> List<Stroke> {
  [
    knot(:ivory, at(-200, 0)),
    knot(:poppy, at(0, 0)),
    knot(:sage, at(200, 0)),
    knot(:butter, at(-100, 300)),
    knot(:butter, at(100, 300)),
  ]
}
