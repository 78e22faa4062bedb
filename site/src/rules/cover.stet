// Which parts of the cloth are hidden by stitches, and which are bare.
import ./cloth { Bounds, Point, distance, max_coordinate }
import ./stitch { Stitch }

// Bare cloth is measured by probing a carry at least this often, which is every 0.2 mm.
const probe_gap = 2

const cell_size = 25
const cells_across = 2 * max_coordinate / cell_size + 1
const cell_count = cells_across * cells_across

// How much bare cloth a carry from one hole to another would cross behind these stitches. This is
// the plain definition, which the rules are stated in.
pub spec fn bare_between(front: [Stitch], from: Point, to: Point) -> Int {
  probe_gap * probes(from, to).count(probe => not front.any(stitch => stitch.covers(probe)))
}

// Divides the line into equal parts, and gives the middle of each.
fn probes(from: Point, to: Point) -> List<Point> {
  claim 0 <= result.size * probe_gap - distance(from, to) < probe_gap
  claim every part, probe in result {
    is_middle(probe.x, part, result.size, from.x, to.x)
      and is_middle(probe.y, part, result.size, from.y, to.y)
  }

  parts = distance(from, to).ceil_div(probe_gap)
  List.filled_by(parts, part => Point {
    x: middle_of(part, parts, from.x, to.x),
    y: middle_of(part, parts, from.y, to.y),
  })
}

// No whole number is nearer to the true middle of that part. Both are multiplied by twice `parts`
// here, to do without fractions.
spec fn is_middle(found: Int, part: Int, parts: Int, from: Int, to: Int) -> Bool {
  (start, end) = (from * (parts - part) + to * part, from * (parts - part - 1) + to * (part + 1))
  -parts <= 2 * parts * found - (start + end) <= parts
}

fn middle_of(part: Int, parts: Int, from: Int, to: Int) -> Int {
  claim if parts > 0 { is_middle(result, part, parts, from, to) }

  from + ((to - from) * (2 * part + 1) + parts).floor_div(2 * parts)
}

// The row or the column of the grid that a coordinate is in.
fn band(coordinate: Int) -> Int {
  (coordinate.clamp(-max_coordinate, max_coordinate) + max_coordinate) / cell_size
}

fn cell_of(point: Point) -> Int { band(point.y) * cells_across + band(point.x) }

fn cells_under(bounds: Bounds) -> List<Int> {
  claim every cell in result { 0 <= cell < cell_count }
  claim every point: Point {
    if bounds.has(point) { result.has(cell_of(point)) }
  }

  var cells = List<Int>()
  for row in band(bounds.top)..=band(bounds.bottom) {
    for column in band(bounds.left)..=band(bounds.right) {
      invariant every point: Point {
        if bounds.has(point) and cell_of(point) < row * cells_across + column {
          cells.has(cell_of(point))
        }
      }

      cells.push(row * cells_across + column)
    }
  }

  cells
}

// The front's stitches, filed in a grid so that a probe only has to try the few that are near it.
pub type Cover { pub readonly front: List<Stitch>, cells: List<List<Size>> }
  claim @cells.size == cell_count
  claim every cell in @cells {
    every index in cell { index < @front.size }
  }
  claim every index, stitch in @front {
    every point: Point {
      if stitch.bounds().has(point) { @cells[cell_of(point)].has(index) }
    }
  }

pub fn Cover.new(front: [Stitch]) -> Cover {
  claim result.front == front

  var cover = Cover { front: [], cells: List.filled(cell_count, List<Size>()) }
  for stitch in front { cover.add(stitch) }
  cover
}

fn Cover.add(edit self, stitch: Stitch) {
  claim @front == old @front + [stitch]

  cells = cells_under(stitch.bounds())
  for done, cell in cells {
    invariant every filed in cells[..done] { @cells[filed].has(@front.size) }

    @cells[cell].push(@front.size)
  }

  @front.push(stitch)
}

pub fn Cover.is_bare(self, point: Point) -> Bool {
  claim result == not @front.any(stitch => stitch.covers(point))

  not @cells[cell_of(point)].any(index => @front[index].covers(point))
}

pub fn Cover.bare_length(self, from: Point, to: Point) -> Int {
  claim result == bare_between(@front, from, to)

  probe_gap * probes(from, to).count(probe => @is_bare(probe))
}
