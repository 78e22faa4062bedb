// Satin stitch, which fills a shape with a row of parallel threads.
import ../rules/floss { Floss }
import ../rules/run { Run }
import ../rules/stitch { Stitch }
import ../rules/thread { fits_any_thread }
import ./curve { Curve }
import ./needle { stitch_between }
import ./outline { discs_along }
import ./rows { Span, is_in_reach, spans_inside }
import ./stroke { Nib, Stroke }
import ./vector { Vector }

const shortest_stitch = 5.0

// A longer thread would sag, so a wide shape is filled with long and short stitches instead. Their
// joins are staggered from row to row, like bricks.
const longest_stitch = 190.0
const brick_length = 120.0
const stagger = 22.0
const join_gap = 2.5

// The angle between the stroke and its threads.
table slant_degrees(nib: Nib) -> F64 {
  :leaf          => 42.0
  :petal         => 0.0
  :band or :line => 65.0
}

// A stitch, and the stretch of a row that it fills.
type Strand { stitch: Stitch, span: Span }
  claim @stitch.is_on_cloth() and fits_any_thread(@stitch)

pub fn satin_runs(stroke: Stroke) -> List<Run> {
  strands = strands_of(stroke)
  if has_one_to_a_row(strands) { whole_shape(strands) } else { patches(strands) }
}

// They come row by row.
fn strands_of(stroke: Stroke) -> List<Strand> {
  claim every strand in result { strand.stitch.floss == stroke.floss }

  grain = Vector.heading(bearing(stroke) + slant_degrees(stroke.nib))
  discs = discs_along(Curve(stroke.points), stroke.nib, stroke.width)
  spans = spans_inside(discs, grain).flat_map(span => bricks(span))
  prove every span in spans { span.length() <= longest_stitch }
  spans.filter_map(span => strand_along(span, grain, stroke.floss))
}

fn strand_along(span: Span, grain: Vector, floss: Floss) -> Strand? {
  proved require grain.is_within(1.0) and span.length() <= longest_stitch
  claim if result is some(strand) { strand.stitch.floss == floss }

  if span.length() < shortest_stitch { return none }
  (up, down) = span.ends(grain)
  Strand { stitch: try stitch_between(up, down, floss, :satin), span }
}

fn has_one_to_a_row(strands: [Strand]) -> Bool {
  every i in 1..strands.size { strands[i].span.row != strands[i - 1].span.row }
}

spec fn are_one_color(strands: [Strand]) -> Bool {
  every strand in strands { strand.stitch.floss == strands[0].stitch.floss }
}

// This is one run even where the stitches are too short to lie side by side, as at a leaf's tip.
fn whole_shape(strands: [Strand]) -> List<Run> {
  proved require are_one_color(strands)

  first = strands.first() else return []
  var run = Run(first.stitch)
  for strand in strands[1..] { run.add(strand.stitch) }
  [run]
}

// Threads that lie side by side. `edge` is the span of the latest.
data Patch { run: Run, edge: Span }

// A run for each patch. A ring, a fork or a wide fill has several.
fn patches(strands: [Strand]) -> List<Run> {
  proved require are_one_color(strands)

  var found = List<Patch>()
  for strand in strands {
    invariant every patch in found { patch.run.first().floss == strands[0].stitch.floss }

    if found.find_where(patch => is_beside(strand.span, patch.edge)) is some(i) {
      found[i].run.add(strand.stitch)
      found[i].edge = strand.span
    } else {
      found.push(Patch { run: Run(strand.stitch), edge: strand.span })
    }
  }

  found.map(patch => patch.run)
}

// A span has to lie mostly beside the edge. If any overlap would do, a column of bricks could drift
// into the next.
fn is_beside(span: Span, edge: Span) -> Bool {
  edge.row == span.row - 1 and 2.0 * edge.overlap(span) > min(edge.length(), span.length())
}

// The way from the stroke's start to its farthest point, which makes sense even for a loop.
fn bearing(stroke: Stroke) -> F64 {
  start = Vector.at(stroke.points[0])
  var farthest = Vector {}
  for point in stroke.points {
    if (Vector.at(point) - start).length() > farthest.length() {
      farthest = Vector.at(point) - start
    }
  }

  farthest.degrees()
}

fn bricks(span: Span) -> List<Span> {
  claim every brick in result { brick.length() <= longest_stitch }

  if span.length() <= longest_stitch { return [span] }
  shift = if span.row % 2 == 0 { stagger } else { -stagger }
  var pieces = List<Span>(), start = span.start
  var join = ((start + stagger - shift) / brick_length).ceil() * brick_length + shift
  while join < span.end - stagger {
    // A join is from one stagger to a brick and a stagger further on, give or take 2 for rounding.
    invariant is_in_reach(start) and stagger - 2.0 <= join - start <= brick_length + stagger + 2.0

    pieces.push(span.between(start, join - join_gap))
    (start, join) = (join, join + brick_length)
  }

  pieces + [span.between(start, span.end)]
}
