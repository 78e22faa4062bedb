// Stitches that are sewn one after another, such as a stem, a leaf or a single knot.
import ./cloth { Bounds, Point }
import ./stitch { Stitch }
import ./thread { fits_any_thread }

pub type Run { pub readonly stitches: List<Stitch>, bounds: Bounds }
  claim @stitches.size > 0
  claim every stitch in @stitches { @bounds.joined(stitch.footprint()) == @bounds }
  claim every stitch in @stitches { stitch.floss == @stitches[0].floss }
  claim every stitch in @stitches { stitch.is_on_cloth() and fits_any_thread(stitch) }

pub fn Run.new(first: Stitch) -> Run {
  proved require first.is_on_cloth() and fits_any_thread(first)

  Run { stitches: [first], bounds: first.footprint() }
}

pub fn Run.add(edit self, stitch: Stitch) {
  proved require stitch.floss == @first().floss and stitch.is_on_cloth() and fits_any_thread(stitch)

  @bounds = @bounds.joined(stitch.footprint())
  @stitches.push(stitch)
}

pub fn Run.first(self) -> Stitch { @stitches[0] }
pub fn Run.last(self) -> Stitch { @stitches[@stitches.size - 1] }

pub fn Run.covers(self, point: Point) -> Bool {
  @bounds.has(point) and @stitches.any(stitch => stitch.covers(point))
}

// Whether it could be seen anywhere which of the two was sewn first.
pub spec fn overlap(a: Run, b: Run) -> Bool {
  any point: Point {
    a.stitches.any(stitch => stitch.footprint().has(point))
      and b.stitches.any(stitch => stitch.footprint().has(point))
  }
}

// This is quick, and errs on the side of yes.
pub fn Run.may_overlap(self, other: Run) -> Bool {
  claim if overlap(self, other) { result }

  @bounds.meets(other.bounds) and @stitches.any(stitch => other.is_near(stitch.footprint()))
}

fn Run.is_near(self, area: Bounds) -> Bool {
  @bounds.meets(area) and @stitches.any(stitch => stitch.footprint().meets(area))
}

// All the stitches, from the one that lies lowest to the one on top.
pub fn front_of(runs: [Run]) -> List<Stitch> { runs.flat_map(run => run.stitches) }
