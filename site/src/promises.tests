// The brief's three rules, tried from sketch to plan against plain geometry that shares no code
// with the rules. This covers the helpers that the proofs take as their definitions.
import random
import ./embroiderer { embroider }
import ./geometry { bare_along, depth_in }
import ./rules/cloth { Point }
import ./rules/cover { Cover }
import ./rules/floss { Floss }
import ./rules/habits { Allowance, Habits, Longest, Spare }
import ./rules/order { sewing_order }
import ./rules/plan { Plan }
import ./rules/run { Run, front_of }
import ./rules/step { steps_of }
import ./rules/stitch { Stitch }
import ./rules/thread { Thread }
import ./rules/tidy { nearest_first }
import ./sketch/motifs { at, knot, knots, line, spokes }
import ./sketch/needlework { runs_of }
import ./sketch/patterns { sprig, wreath }
import ./sketch/stroke { Nib, Stroke, Width }
import ./sketch/vector { Vector }

// Fern is the palest of the dark threads, and coral is the darkest of the pale ones.
table Dye | floss: Floss {
  ink     | :ink
  sky     | :sky
  fern    | :fern
  coral   | :coral
}

const dark_threads: List<Floss> = [:pine, :fern, :teal, :wine, :poppy, :indigo, :ink, :bark, :plum]
const two_tails = 300.0

// Crowded strokes often cross. Spread ones have long carries, and those at the rim are cut off.
table Patch | middle: F64 | step: F64 {
  crowded   | 0.0         | 17.0
  spread    | 0.0         | 40.0
  at_rim    | 620.0       | 25.0
}

type Place = Int where -6 <= it <= 6
type Shape = straight | curve | ring | scribble | tap

data Dab {
  dye: Dye,
  nib: Nib,
  width: Width,
  shape: Shape,
  from: (Place, Place),
  to: (Place, Place),
}

type Dabs = List<Dab> where it.size <= 6
type Millimeters = Int where 0 <= it <= 40

fn stroke_of(dab: Dab, patch: Patch) -> Stroke {
  [from, to] = [dab.from, dab.to].map(
    ((x, y)) => at(patch.middle + patch.step * F64(x), patch.step * F64(y))
  ) else panic("a dab has two ends")
  (middle, half) = (from.toward(to, 0.5), (to - from) / 2.0)
  places: List<Vector> = match dab.shape {
    :straight => [from, to]
    :curve => [from, middle + half.turned(), to]
    :ring => (spokes(10, half.length()) + spokes(1, half.length())).map(spoke => middle + spoke)
    :scribble =>
      List.filled_by(6, i => (if i % 2 == 0 { from } else { to }) + half.turned() * (0.2 * F64(i)))
    :tap => [from]
  }

  Stroke { ..line(dab.dye.floss, places), nib: dab.nib, width: dab.width }
}

fn sew(strokes: [Stroke]) -> List<Run> { strokes.flat_map(stroke => runs_of(stroke)) }

fn sketch(dabs: [Dab], patch: Patch) -> List<Run> { sew(dabs.map(dab => stroke_of(dab, patch))) }

// Leaves out the stitches that are plainly too far from a line to matter, to save time.
fn stitches_near(from: Point, to: Point, stitches: [Stitch]) -> List<Stitch> {
  (left, right) = (min(from.x, to.x) - 20, max(from.x, to.x) + 20)
  (top, bottom) = (min(from.y, to.y) - 20, max(from.y, to.y) + 20)
  stitches.filter(
    it => (it.up.x >= left or it.down.x >= left)
      and (it.up.x <= right or it.down.x <= right)
      and (it.up.y >= top or it.down.y >= top)
      and (it.up.y <= bottom or it.down.y <= bottom)
  )
}

fn length_between(from: Point, to: Point) -> F64 { (Vector.at(to) - Vector.at(from)).length() }

fn measure_bare(from: Point, to: Point, front: [Stitch], margin: F64) -> F64 {
  bare_along(Vector.at(from), Vector.at(to), stitches_near(from, to, front), margin)
}

// This allows only for the test's own floating point.
const noise = 0.000_001

// Cloth that's this near to a thread's edge may be taken for bare.
const doubt = 0.5

// Whether one thread would be too long if it made the stitches of both. Each leg is rounded up.
fn runs_out(first: Thread, second: Thread, habits: Habits) -> Bool {
  stitches = first.stitches() + second.stitches()
  holes = stitches.flat_map(stitch => [stitch.up, stitch.down])
  var length = two_tails + 120.0 * F64(stitches.count(stitch => stitch.kind == :knot))
  for i in 1..holes.size { length += length_between(holes[i - 1], holes[i]).ceil() }
  length + 100.0 * F64(habits.spare_cm) > 100.0 * F64(habits.longest_cm)
}

fn expect_well_cut(runs: [Run], habits: Habits) {
  (front, allowed) = (front_of(runs), F64(habits.allowance))
  plan = Plan(runs, habits)
  cost_of_cut = two_tails + 100.0 * F64(habits.spare_cm)

  // A route is left untidied where tidying would take more thread.
  is_tidied = habits.is_tidy and plan.skeins != Plan(runs, habits.untidied()).skeins
  for skein in plan.skeins {
    is_dark = dark_threads.has(skein.floss)
    for i, thread in skein.threads {
      for carry in thread.carries() {
        if is_dark {
          expect measure_bare(carry.from, carry.to, front, noise) <= allowed + noise
        }

        if is_tidied { expect length_between(carry.from, carry.to) <= cost_of_cut }
      }

      if i == 0 { continue }
      (from, to) = (skein.threads[i - 1].last_hole(), thread.first_hole())
      if from == to or (is_tidied and length_between(from, to) > cost_of_cut) { continue }
      if runs_out(skein.threads[i - 1], thread, habits) { continue }
      expect is_dark and measure_bare(from, to, front, -doubt) > allowed - 1.0
    }
  }
}

// The stitches that lie over a place, or near enough to shade it, from the cloth up.
fn pile(stitches: [Stitch], place: Point) -> List<Stitch> {
  stitches_near(place, place, stitches).filter(stitch => depth_in(stitch, Vector.at(place)) > -5.0)
}

// This looks at each stitch's holes and its middle, and at where it meets its
// neighbors on either side.
fn expect_same_front(runs: [Run], tidied: [Stitch]) {
  front = front_of(runs)
  expect tidied.size == front.size
  for i in 0..front.size {
    (up, down) = (Vector.at(front[i].up), Vector.at(front[i].down))
    (middle, aside) = (up.toward(down, 0.5), (down - up).unit().turned() * 3.0)
    for place in [up, down, middle, middle + aside, middle - aside] {
      expect pile(tidied, place.nearest_point()) == pile(front, place.nearest_point())
    }
  }
}

fn expect_alternating(runs: [Run], habits: Habits) {
  for skein in Plan(runs, habits).skeins {
    var walked = 0.0, legs = 0, stitches = 0
    for thread in skein.threads {
      walked += two_tails + 100.0 * F64(habits.spare_cm)
      var needle = thread.first_hole()
      for i, leg in thread.legs {
        (from, to) = match leg {
          :front(stitch) => (stitch.up, stitch.down)
          :back(carry) => (carry.from, carry.to)
        }

        expect (leg is :front(_)) == (i % 2 == 0) and from == needle and to != needle
        needle = to
        walked += length_between(from, to)
        if leg.stitch()?.kind == :knot { walked += 120.0 }
        if leg is :front(_) { stitches += 1 }
        legs += 1
      }

      expect thread.legs.size % 2 == 1
    }

    expect stitches == front_of(runs).count(stitch => stitch.floss == skein.floss)

    // Each leg is rounded up, by less than a tenth of a millimeter.
    expect walked <= F64(skein.length()) <= walked + F64(legs)
  }
}

test "a dark thread is cut just when it would cross too much bare cloth" (
  dabs: Dabs,
  patch: Patch,
  allowed: Millimeters,
  longest_cm: Longest,
  spare_cm: Spare,
) {
  set_time_limit(120s)
  for is_tidy in [false, true] {
    expect_well_cut(sketch(dabs, patch), Habits {
      allowance: 10 * allowed,
      is_tidy,
      longest_cm,
      spare_cm,
    })
  }
}

test "sewing in the tidy order leaves the same threads on one another everywhere" (
  dabs: Dabs,
  patch: Patch,
  allowed: Millimeters,
  spare_cm: Spare,
) {
  set_time_limit(120s)
  runs = sketch(dabs, patch)
  expect_same_front(
    runs,
    Plan(runs, Habits { allowance: 10 * allowed, is_tidy: true, spare_cm }).stitches,
  )
}

test "each thread alternates, and a color's length is that of walking it from hole to hole" (
  dabs: Dabs,
  patch: Patch,
  allowed: Millimeters,
  spare_cm: Spare,
  is_tidy: Bool,
) {
  set_time_limit(120s)
  expect_alternating(sketch(dabs, patch), Habits { allowance: 10 * allowed, is_tidy, spare_cm })
}

test "tidying a sketch never takes more thread" (
  dabs: Dabs,
  patch: Patch,
  allowed: Millimeters,
  longest_cm: Longest,
  spare_cm: Spare,
) {
  set_time_limit(120s)
  (runs, allowance) = (sketch(dabs, patch), 10 * allowed)
  expect_no_more_thread(runs, allowance, longest_cm: longest_cm, spare_cm: spare_cm)
}

fn expect_no_more_thread(
  runs: [Run],
  allowance: Allowance,
  longest_cm: Longest = 50,
  spare_cm: Spare = 0,
) {
  tidy = Plan(runs, Habits { allowance, is_tidy: true, longest_cm, spare_cm })
  untidy = Plan(runs, Habits { allowance, is_tidy: false, longest_cm, spare_cm })
  expect tidy.length() <= untidy.length() and tidy.needed_mm() <= untidy.needed_mm()
}

type Nudge = Int where -9 <= it <= 9

// Each color has a row of knots that's begun in the middle, and takes nearly as much thread
// whichever way it goes first.
test "tidying never raises the total that's shown, even where it's a close call" (
  nudges: (Nudge, Nudge, Nudge, Nudge),
) {
  set_time_limit(120s)
  var strokes = List<Stroke>()
  for row, nudge in [nudges.0, nudges.1, nudges.2, nudges.3] {
    places = [0.0, 80.0 + F64(nudge), -40.0, -80.0].map(x => at(x, 0))
    strokes += knots(Dye.all[row].floss, at(200, 60.0 * F64(row)), places)
  }

  expect_no_more_thread(sew(strokes), 1000)
}

// A dark ring with a bare middle, a fill that's laid like bricks, and stems that curl over both.
fn tangle() -> List<Stroke> {
  [
    Dab { dye: :ink, nib: :band, width: 8, shape: :ring, from: (-6, 0), to: (6, 0) },
    Dab { dye: :coral, nib: :band, width: 16, shape: :scribble, from: (-4, 3), to: (5, 4) },
    Dab { dye: :fern, nib: :line, width: 3, shape: :ring, from: (-6, -6), to: (2, 2) },
    Dab { dye: :ink, nib: :leaf, width: 16, shape: :curve, from: (6, -6), to: (-6, -5) },
    Dab { dye: :fern, nib: :line, width: 3, shape: :curve, from: (6, 6), to: (-3, -6) },
    Dab { dye: :ink, nib: :line, width: 3, shape: :tap, from: (0, 0), to: (0, 0) },
  ].map(dab => stroke_of(dab, :spread))
}

test "the rules hold for the patterns and for a tangle, at both ends of the slider" {
  set_time_limit(120s)
  runs = sew(each(sprig(), wreath(), tangle()))
  for allowance in [0, 100, 1000] {
    for is_tidy in [false, true] {
      expect_well_cut(runs, Habits { allowance, is_tidy })
      expect_alternating(runs, Habits { allowance, is_tidy })
    }
  }

  expect_same_front(runs, Plan(runs, Habits { allowance: 100, is_tidy: true }).stitches)

  // A plan keeps the drawn order where that's shorter, so the other is tried by itself.
  reordered = sewing_order(nearest_first(runs), runs)
  expect reordered != front_of(runs)
  expect_same_front(runs, reordered)
}

// Two dark knots, at the ends of a pale stroke and a little to one side of it.
fn knots_beside(stroke: Stroke, aside: Vector) -> List<Run> {
  sew([stroke] + stroke.points.map(point => knot(:ink, Vector.at(point) + aside)))
}

test "a dark thread that would run just outside the edge of a petal is cut" {
  petal = Stroke { ..line(:sky, [at(-260, 40), at(116, 14)]), nib: :petal, width: 4 }
  runs = knots_beside(petal, at(1, 18))
  (from, to) = (runs[runs.size - 2].last().down, runs[runs.size - 1].first().up)
  expect measure_bare(from, to, front_of(runs), 0.0) > 340.0
  expect Plan(runs, Habits { allowance: 290, is_tidy: false }).skein(:ink).threads.size == 2
}

type Lean = Int where -40 <= it <= 40
type Aside = Int where 0 <= it <= 25

// A carry that grazes an edge is the hardest to measure. It's tried at the least allowance that
// lets it be carried, and at the next below.
test "a dark thread that runs along the edge of a stroke is cut just when it should be" (
  nib: Nib,
  lean: Lean,
  aside: Aside,
) {
  set_time_limit(120s)
  stroke = Stroke { ..line(:sky, [at(-200, 0), at(200, F64(lean))]), nib, width: 4 }
  runs = knots_beside(stroke, at(0, F64(aside)))
  (from, to) = (runs[runs.size - 2].last().down, runs[runs.size - 1].first().up)
  least = Cover(front_of(runs)).bare_length(from, to)
  for allowance in [least, max(least - 1, 0)] {
    expect_well_cut(runs, Habits { allowance, is_tidy: false })
  }
}

fn expect_as_embroidered(runs: [Run], habits: Habits) {
  (plan, work) = (Plan(runs, habits), embroider(runs, habits))
  for skein in plan.skeins {
    expect skein.threads.map(thread => thread.stitches()) == work.threads_of(skein.floss)
  }

  expect plan.needed_mm() == work.needed_mm() and steps_of(plan) == work.steps()
}

test "a sketch has the threads and steps that a slow embroiderer finds" (
  dabs: Dabs,
  patch: Patch,
  allowed: Millimeters,
  longest_cm: Longest,
  spare_cm: Spare,
  is_tidy: Bool,
) {
  set_time_limit(120s)
  expect_as_embroidered(sketch(dabs, patch), Habits {
    allowance: 10 * allowed,
    is_tidy,
    longest_cm,
    spare_cm,
  })
}

test "so do the patterns and the tangle, at both ends of the sliders" {
  set_time_limit(120s)
  runs = sew(each(sprig(), wreath(), tangle()))
  (allowance, longest_cm) = each((0, 20), (1000, 20), (0, 100), (100, 50))
  spare_cm: Spare = each(0, 10)
  for is_tidy in [false, true] {
    expect_as_embroidered(runs, Habits { allowance, is_tidy, longest_cm, spare_cm })
  }
}

// Short threads and long carries, where tidying now and then takes more.
test "so do rows of knots, tidied" {
  set_time_limit(120s)
  var rng = random.new(1), left_untidied = 0
  for _ in 0..300 {
    var x = -650.0, strokes = List<Stroke>()
    while x < 650.0 {
      strokes.push(knot(:sky, at(x, 0)))
      x += if rng.chance(0.2) { F64(280 + rng.below(60)) } else { 30.0 }
    }

    (runs, habits) = (sew(strokes), Habits { allowance: 0, is_tidy: true, longest_cm: 20 })
    expect_as_embroidered(runs, habits)
    carries = Plan(runs, habits).skein(:sky).threads.flat_map(it => it.carries())
    if carries.any(carry => carry.length() > 300) { left_untidied += 1 }
  }

  expect left_untidied > 0
}
