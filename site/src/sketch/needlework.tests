import codec
import random
import sha256 { sha256 }
import ../rules/cloth { Point }
import ../rules/helpers { at }
import ../rules/run { front_of }
import ./patterns { sprig, wreath }
import ./stroke { Nib, Width, max_points }

fn line(points: List<Point>) -> Stroke { Stroke { floss: :fern, nib: :line, points } }

test "a tap makes one knot, even if the hand shakes" {
  [knot] =
    front_of(runs_of(line([at(100, 0), at(110, 5), at(95, -12)]))) else panic("not one stitch")
  expect knot.kind == :knot and knot.floss == :fern and knot.covers(at(100, 0))
}

test "a tap makes a knot anywhere on the cloth, and nowhere else" (point: Point) {
  expect runs_of(line([point])).size == if point.is_on_cloth() { 1 } else { 0 }
}

test "a tap on the very rim makes a knot" {
  for point in [at(680, 0), at(0, -680), at(408, 544), at(-480, 481)] {
    expect runs_of(line([point])).size == 1
  }
}

test "a thin line becomes short stitches, each of which overlaps half of the last" {
  stitches = front_of(runs_of(line([at(0, 0), at(95, 0)])))
  expect stitches.map(stitch => (stitch.up, stitch.down))
    == [0, 19, 38, 57].map(x => (at(x, 3), at(x + 38, -3)))
  expect stitches.all(stitch => stitch.kind == :stem)
}

test "the shortest line is a single stitch" {
  expect front_of(runs_of(line([at(0, 0), at(0, 20)]))).map(stitch => stitch.kind) == [:stem]
}

test "a line that leaves the cloth stops at the rim, and goes on where it comes back" {
  runs = runs_of(line([at(500, -100), at(900, -100), at(900, 100), at(500, 100)]))
  expect runs.size == 2
  expect runs[0].last().down.x > 640 and runs[1].first().up.x > 640
}

test "any stroke is sewn on the cloth, in its own color" (stroke: Stroke) {
  for stitch in front_of(runs_of(stroke)) {
    expect stitch.up.is_on_cloth() and stitch.down.is_on_cloth() and stitch.floss == stroke.floss
  }
}

test "no stroke makes a stitch that takes over 2 cm" (stroke: Stroke) {
  expect front_of(runs_of(stroke)).all(stitch => stitch.length() <= 200)
}

test "nor does the longest stroke that there can be" {
  points =
    List.filled_by(max_points, i => if i % 2 == 0 { at(-1000, -1000) } else { at(1000, 1000) })
  stitches =
    front_of(runs_of(Stroke { floss: :fern, nib: each(Nib.line, Nib.band), width: 16, points }))
  expect stitches.size > 0 and stitches.all(stitch => stitch.length() <= 200)
}

type Step = Int where -5 <= it <= 5
type Steps = List<(Step, Step)> where it.size <= 3

// Small strokes are the likeliest to come to nothing, and most of all those that retrace
// themselves.
test "every stroke on the cloth gets some thread" (
  nib: Nib,
  width: Width,
  steps: Steps,
  legs: Step,
) {
  out = [at(0, 0)] + steps.map(((x, y)) => at(7 * x, 7 * y))
  var points = copy out
  for leg in 0..legs.abs() {
    points += if leg % 2 == 0 { out.reversed()[1..] } else { out[1..] }
  }

  expect not runs_of(Stroke { floss: :fern, nib, width, points }).is_empty()
}

test "a broad stroke becomes satin, but a tap with a broad nib is still a knot" {
  for nib in [Nib.leaf, :petal, :band] {
    stitches = front_of(runs_of(Stroke { floss: :sky, nib, points: [at(0, 0), at(20, 0)] }))
    expect stitches.size > 0 and stitches.all(stitch => stitch.kind == :satin)
    expect runs_of(Stroke { floss: :sky, nib, points: [at(0, 0)] })[0].first().kind == :knot
  }
}

// Strokes of every nib, width and size, some of which go over the rim.
fn assortment() -> List<Stroke> {
  var rng = random.new(1), strokes = List<Stroke>()
  for i in 0..600 {
    (x, y, reach) = (rng.below(1201) - 600, rng.below(1201) - 600, 10 + rng.below(390))
    var points = List<Point>()
    for _ in 0..=rng.below(5) {
      points.push(at(x + rng.below(2 * reach) - reach, y + rng.below(2 * reach) - reach))
    }

    strokes.push(Stroke { floss: :fern, nib: Nib.all[i % 4], width: 3 + rng.below(14), points })
  }

  strokes
}

// Only strokes are saved, so a change to their stitches, or to the order of those, would change the
// front of everyone's pieces.
test "strokes become the stitches that they always have" {
  digests = [sprig(), wreath(), assortment()].map(strokes => {
    front = front_of(strokes.flat_map(stroke => runs_of(stroke)))
    lines = front.map(it => "{it.kind.name} {it.up.x} {it.up.y} {it.down.x} {it.down.y}")
    codec.hex(sha256(lines.join("\n")))
  })

  expect digests == [
    "6d010010a0fcc5e754631121ff23d1d0a7c2f905c3124ca079c864cb182813d9",
    "9702964a5fb49823e00fbe91fd1100054b77c252b52445f1cb428365ccfb1103",
    "de80024d1afa4d39099e149a301d962eeb1ad97ce4ad9091ae26f3ecdadcbc6b",
  ]
}
