// Satin stitch, which fills a shape with a row of parallel threads.
import ../rules/run { Run }
import ../rules/stitch { Stitch }
import ../rules/thread { fits_any_thread }
import ./curve { Curve }
import ./needle { stitch_between }
import ./outline { discs_along }
import ./rows { Span, spans_inside }
import ./stroke { Nib, Stroke }
import ./vector { Vector }

const shortest_stitch = 5.0

// A longer thread would sag, so a wide shape is filled with long and short stitches instead. Their
// joins are staggered from row to row, like bricks.
const longest_stitch = 190.0
const brick_length = 120.0
const stagger = 22.0
const join_gap = 2.5

// The angle between the stroke and its threads.
table slant_degrees(nib: Nib) -> F64 {
  :leaf          => 42.0
  :petal         => 0.0
  :band or :line => 65.0
}

pub fn satin_runs(stroke: Stroke) -> List<Run> {
  grain = Vector.heading(bearing(stroke) + slant_degrees(stroke.nib))
  discs = discs_along(Curve(stroke.points), stroke.nib, stroke.width)
  var spans = List<Span>(), stitches = List<Stitch>()
  for span in spans_inside(discs, grain).flat_map(span => bricks(span)) {
    if span.length() < shortest_stitch { continue }
    prove span.length() <= longest_stitch
    (up, down) = span.ends(grain)
    stitches.push(stitch_between(up, down, stroke.floss, :satin) else continue)
    spans.push(span)
  }

  patches(stitches, spans)
}

// Each run is a patch of threads that lie side by side. A ring or a fork needs several. A shape
// with one stitch to a row needs only one, even where its stitches are too short to lie side by
// side, as at a leaf's tip.
fn patches(stitches: [Stitch], spans: [Span]) -> List<Run> {
  proved require spans.size == stitches.size
  proved require every stitch in stitches {
    stitch.floss == stitches[0].floss and stitch.is_on_cloth() and fits_any_thread(stitch)
  }

  is_one_patch = every i in 1..spans.size { spans[i].row != spans[i - 1].row }
  var runs = List<Run>(), edges = List<Span>()
  for i, stitch in stitches {
    invariant every run in runs { run.first().floss == stitches[0].floss }

    found = if is_one_patch and i > 0 { some(0) } else { patch_beside(spans[i], edges) }
    if found is some(patch) {
      runs[patch].add(stitch)
      edges[patch] = spans[i]
    } else {
      runs.push(Run(stitch))
      edges.push(spans[i])
    }
  }

  runs
}

// The way from the stroke's start to its farthest point, which makes sense even for a loop.
fn bearing(stroke: Stroke) -> F64 {
  start = Vector.at(stroke.points[0])
  var farthest = Vector {}
  for point in stroke.points {
    if (Vector.at(point) - start).length() > farthest.length() {
      farthest = Vector.at(point) - start
    }
  }

  farthest.degrees()
}

fn bricks(span: Span) -> List<Span> {
  claim every brick in result { brick.length() <= longest_stitch }

  if span.length() <= longest_stitch { return [span] }
  shift = if span.row % 2 == 0 { stagger } else { -stagger }
  var pieces = List<Span>(), start = span.start
  var join = ((start + stagger - shift) / brick_length).ceil() * brick_length + shift
  while join < span.end - stagger {
    invariant -700.0 <= start <= 700.0 and 20.0 <= join - start <= 150.0

    pieces.push(span.between(start, join - join_gap))
    (start, join) = (join, join + brick_length)
  }

  pieces + [span.between(start, span.end)]
}

// `edges` has the latest span of each patch. A span joins a patch if it lies mostly beside that
// edge. If any overlap would do, a column of bricks could drift into the next.
fn patch_beside(span: Span, edges: [Span]) -> Size? {
  edges.find_where(
    edge => edge.row == span.row - 1
      and 2.0 * edge.overlap(span) > min(edge.length(), span.length())
  )
}
