// The brief's three rules, tried from sketch to plan against plain geometry that shares no code
// with the rules. This covers the helpers that the proofs take as their definitions.
import ./rules/cloth { Point }
import ./rules/floss { Floss }
import ./rules/plan { Plan }
import ./rules/route { Habits }
import ./rules/run { Run, front_of }
import ./rules/stitch { Stitch }
import ./rules/thread { tail_length }
import ./sketch/needlework { runs_of }
import ./sketch/stroke { Nib, Stroke }
import ./sketch/vector { Vector }

// Strokes are crowded into a small square, so that they often cross.
type Place = Int where -6 <= it <= 6
type Millimeters = Int where 0 <= it <= 8
data Dab { is_dark: Bool, nib: Nib, from: (Place, Place), to: (Place, Place) }
type Dabs = List<Dab> where it.size <= 6

fn sew(dabs: [Dab]) -> List<Run> {
  dabs.flat_map(dab => {
    points = [dab.from, dab.to].map(((x, y)) => Point { x: 17 * x, y: 17 * y })
    runs_of(Stroke {
      floss: if dab.is_dark { Floss.ink } else { :sky },
      nib: dab.nib,
      width: 3,
      points,
    })
  })
}

// Whether the stitch would hide the place if its thread spread further by `margin`.
fn hides(stitch: Stitch, place: Vector, margin: F64) -> Bool {
  (up, down) = (Vector.at(stitch.up), Vector.at(stitch.down))
  share = ((place - up).dot(down - up) / (down - up).dot(down - up)).clamp(0.0, 1.0)
  (place - up.toward(down, share)).length() < F64(stitch.kind.reach) + margin
}

fn measure_bare(from: Point, to: Point, front: [Stitch], margin: F64) -> F64 {
  (start, end) = (Vector.at(from), Vector.at(to))
  steps = (end - start).length().ceil().to_int_clamped(1, 10_000)
  places = List.filled_by(steps, i => start.toward(end, (F64(i) + 0.5) / F64(steps)))
  bare = places.count(place => not front.any(stitch => hides(stitch, place, margin)))
  (end - start).length() * F64(bare) / F64(steps)
}

// Probes are 0.2 mm apart and are rounded to 0.1 mm, which can misplace a thread's edge by this
// much.
const blur = 1.75

test "a dark thread is cut just when it would cross too much bare cloth" (
  dabs: Dabs,
  allowed: Millimeters,
) {
  set_time_limit(120s)
  front = front_of(sew(dabs))
  threads = Plan(sew(dabs), Habits { allowance: 10 * allowed, is_tidy: false }).skeins[Int(
    Floss.ink
  )].threads
  for i, thread in threads {
    for carry in thread.carries() {
      expect measure_bare(carry.from, carry.to, front, blur) <= F64(10 * allowed) + 1.0
    }

    if i > 0 and threads[i - 1].last_hole() != thread.first_hole() {
      expect measure_bare(threads[i - 1].last_hole(), thread.first_hole(), front, -blur)
        > F64(10 * allowed) - 3.0
    }
  }
}

fn top_color(stitches: [Stitch], place: Vector) -> Floss? {
  stitches.last_where(stitch => hides(stitch, place, -0.01))?.floss
}

test "sewing in the tidy order leaves the same color on top everywhere" (dabs: Dabs) {
  set_time_limit(120s)
  front = front_of(sew(dabs))
  tidied = Plan(sew(dabs), Habits { allowance: 0, is_tidy: true }).stitches
  for stitch in front {
    for hole in [Vector.at(stitch.up), Vector.at(stitch.down)] {
      expect top_color(tidied, hole) == top_color(front, hole)
    }
  }
}

test "a color's length is that of walking each thread from hole to hole" (
  dabs: Dabs,
  is_tidy: Bool,
) {
  for skein in Plan(sew(dabs), Habits { allowance: 30, is_tidy }).skeins {
    var walked = 0.0, legs = 0
    for thread in skein.threads {
      walked += F64(2 * tail_length)
      for i, leg in thread.legs {
        expect (leg is :front(_)) == (i % 2 == 0)
        walked += (Vector.at(leg.end()) - Vector.at(leg.start())).length()
        if leg.stitch()?.kind == :knot { walked += 120.0 }
        legs += 1
      }
    }

    // Each leg is rounded up, by less than a tenth of a millimeter.
    expect walked <= F64(skein.length()) <= walked + F64(legs)
  }
}
