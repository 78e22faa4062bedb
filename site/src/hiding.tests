// The cloth that the rule about dark thread counts as hidden is the cloth that's painted over, and
// no paint falls outside the footprint that the rule about tidying goes by.
import test_tabs { css, wait }
import ./geometry { depth_in }
import ./helpers { is_clear, on_screen, open_with, thread_at, zoom_in }
import ./rules/cloth { Point }
import ./rules/run { front_of }
import ./rules/stitch { Kind, Stitch }
import ./sketch/motifs { at, knot, line }
import ./sketch/needlework { runs_of }
import ./sketch/stroke { Stroke }
import ./sketch/vector { Vector }

with test_tabs

// A pixel is 0.83 across here, so its middle is this near to any point in it.
const half_pixel = 0.6

// A knot's coils bulge by this much.
const bulge = 1.0

fn points_around(stitches: [Stitch]) -> List<Point> {
  xs = stitches.flat_map(stitch => [Int(stitch.up.x), Int(stitch.down.x)]).sorted()
  ys = stitches.flat_map(stitch => [Int(stitch.up.y), Int(stitch.down.y)]).sorted()
  var points = List<Point>()
  for x in xs[0] - 20..=xs[xs.size - 1] + 20 {
    for y in ys[0] - 20..=ys[ys.size - 1] + 20 { points.push(Point { x, y }) }
  }

  points
}

// The points that are just inside the edge of the stitches or just outside it, and whether the
// rules count each as hidden.
fn edge_of(stitches: [Stitch]) -> List<(Point, Bool)> {
  var edge = List<(Point, Bool)>()
  for point in points_around(stitches) {
    depths = stitches.map(stitch => depth_in(stitch, Vector.at(point)))
    depth = depths.max() else panic("there are no stitches")
    is_hidden = stitches.any(stitch => stitch.covers(point))
    if depth.abs() > 0.001 { expect is_hidden == (depth > 0.0) }
    if half_pixel <= depth < half_pixel + 0.8 or half_pixel <= -depth - bulge < half_pixel + 0.5 {
      edge.push((point, is_hidden))
    }
  }

  expect edge.count(it => it.1) > 30 and edge.count(it => not it.1) > 20
  edge
}

// Goes right round the stroke's edge, on the front and where it shows through the back.
fn expect_painted_as_hidden(stroke: Stroke, kind: Kind) {
  stitches = front_of(runs_of(stroke))
  expect stitches.all(stitch => stitch.kind == kind)
  tab = open_with([stroke])
  zoom_in(tab)
  (middle, scale) = (on_screen(tab, 0), (on_screen(tab, 100) - on_screen(tab, 0)) / 100.0)
  for (layer, facing) in [(".front .threads", 1.0), (".silhouettes", -1.0)] {
    for (point, is_hidden) in edge_of(stitches) {
      (x, y) = (middle + facing * scale * F64(point.x), middle + scale * F64(point.y))

      // Thread is opaque, and its shadow is faint.
      expect (point, tab.color_at(css(layer), x, y).a >= 128) == (point, is_hidden)
    }

    tab.click(css(".flip"))
    wait(50ms)
  }
}

test "a stem stitch is painted over just the cloth that it hides" {
  set_time_limit(120s)
  expect_painted_as_hidden(line(:sky, [at(100, 50), at(130, 72)]), :stem)
}

test "satin is painted over just the cloth that it hides" {
  set_time_limit(120s)
  expect_painted_as_hidden(
    Stroke { ..line(:sky, [at(-90, 40), at(-50, 55)]), nib: :petal, width: 3 },
    :satin,
  )
}

test "a knot is painted over just the cloth that it hides" {
  set_time_limit(120s)
  for place in [at(100, 0), at(-200, 310)] { expect_painted_as_hidden(knot(:sky, place), :knot) }
}

test "a stitch and its shadow are painted within its footprint" {
  set_time_limit(120s)
  stroke = each(knot(:sky, at(100, 0)), line(:sky, [at(100, 50), at(130, 72)]), Stroke {
    ..line(:sky, [at(-90, 40), at(-50, 55)]),
    nib: :petal,
    width: 3,
  })

  stitches = front_of(runs_of(stroke))
  var area = stitches[0].footprint()
  for stitch in stitches { area = area.joined(stitch.footprint()) }
  tab = open_with([stroke])
  zoom_in(tab)
  for x in area.left..=area.right by 2 {
    for y in [area.top, area.bottom] { expect is_clear(thread_at(tab, "front", x, y)) }
  }

  for y in area.top..=area.bottom by 2 {
    for x in [area.left, area.right] { expect is_clear(thread_at(tab, "front", x, y)) }
  }
}
