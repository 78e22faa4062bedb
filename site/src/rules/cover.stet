// Which parts of the cloth are hidden by stitches, and which are bare.
import ./cloth { Bounds, Point, Spot, distance, max_coordinate, max_scale }
import ./stitch { Stitch, hides_between, hides_its_reach }

// A carry is measured in equal parts, none of which is longer than 0.05 mm.
const parts_per_unit = 2

const cell_size = 25
const cells_across = 2 * max_coordinate / cell_size + 1
const cell_count = cells_across * cells_across

// How much bare cloth a carry from one hole to another would cross behind these stitches. This is
// the plain definition, which the rules are stated in. A part counts as bare unless one stitch
// hides all of it, and every rounding is upward, so this is never less than the truth.
pub spec fn bare_between(front: [Stitch], from: Point, to: Point) -> Int {
  parts = parts_per_unit * distance(from, to)
  bare_parts(front, from, to, parts, parts).ceil_div(parts_per_unit)
}

// How many of the first `done` parts are bare.
spec fn bare_parts(front: [Stitch], from: Point, to: Point, done: Int, parts: Int) -> Int {
  range_list(0, done).count(part => is_bare_part(front, from, to, part, parts))
}

spec fn is_bare_part(front: [Stitch], from: Point, to: Point, part: Int, parts: Int) -> Bool {
  not front.any(stitch => hides_part(stitch, from, to, part, parts))
}

spec fn hides_part(stitch: Stitch, from: Point, to: Point, part: Int, parts: Int) -> Bool {
  0 <= part < parts <= max_scale
    and stitch.hides(spot_along(from, to, part, parts))
    and stitch.hides(spot_along(from, to, part + 1, parts))
}

// No bare cloth is missed: a part that isn't counted is hidden at every place along it. The place
// here is `gone` steps into a part that has `gone + left` of them.
pub proof fn hidden_all_along(
  stitch: Stitch,
  from: Point,
  to: Point,
  part: Int,
  parts: Int,
  gone: Int,
  left: Int,
) {
  spec steps = parts * (gone + left)
  spec step = part * (gone + left) + gone

  require gone >= 0 and left >= 0 and gone + left > 0
  require hides_part(stitch, from, to, part, parts)

  claim stitch.lies_over(
    from.x * (steps - step) + to.x * step,
    from.y * (steps - step) + to.y * step,
    steps,
  )

  hides_between(
    stitch,
    spot_along(from, to, part, parts),
    spot_along(from, to, part + 1, parts),
    left,
    gone,
  )
}

fn spot_along(from: Point, to: Point, part: Int, parts: Int) -> Spot {
  require 0 <= part <= parts and 1 <= parts <= max_scale

  Spot {
    x: from.x * (parts - part) + to.x * part,
    y: from.y * (parts - part) + to.y * part,
    scale: parts,
  }
}

// The row or the column of the grid that a coordinate is in.
fn band(coordinate: Int) -> Int {
  (coordinate.clamp(-max_coordinate, max_coordinate) + max_coordinate) / cell_size
}

fn cell_of(point: Point) -> Int { band(point.y) * cells_across + band(point.x) }

fn cells_under(bounds: Bounds) -> List<Int> {
  claim every cell in result { 0 <= cell < cell_count }
  claim every point: Point {
    if bounds.has(point) { result.has(cell_of(point)) }
  }

  var cells = List<Int>()
  for row in band(bounds.top)..=band(bounds.bottom) {
    for column in band(bounds.left)..=band(bounds.right) {
      invariant every point: Point {
        if bounds.has(point) and cell_of(point) < row * cells_across + column {
          cells.has(cell_of(point))
        }
      }

      cells.push(row * cells_across + column)
    }
  }

  cells
}

// The front's stitches, filed in a grid so that a spot only has to try the few that are near it.
pub type Cover { pub readonly front: List<Stitch>, cells: List<List<Size>> }
  claim @cells.size == cell_count
  claim every cell in @cells {
    every index in cell { index < @front.size }
  }
  claim every index, stitch in @front {
    every point: Point {
      if stitch.bounds().has(point) { @cells[cell_of(point)].has(index) }
    }
  }

pub fn Cover.new(front: [Stitch]) -> Cover {
  claim result.front == front

  var cover = Cover { front: [], cells: List.filled(cell_count, List<Size>()) }
  for stitch in front { cover.add(stitch) }
  cover
}

fn Cover.add(edit self, stitch: Stitch) {
  claim @front == old @front + [stitch]

  cells = cells_under(stitch.bounds())
  for done, cell in cells {
    invariant every filed in cells[..done] { @cells[filed].has(@front.size) }

    @cells[cell].push(@front.size)
  }

  @front.push(stitch)
}

// A stitch that hides both spots, if there is one.
fn Cover.stitch_over(self, start: Spot, end: Spot) -> Stitch? {
  claim (result is none) == not @front.any(stitch => stitch.hides(start) and stitch.hides(end))
  claim if result is some(stitch) {
    @front.has(stitch) and stitch.hides(start) and stitch.hides(end)
  }

  prove every stitch in @front {
    if stitch.hides(start) { stitch.bounds().has(start.rounded_down()) }
  } by {
    hides_its_reach(stitch, start)
  }

  near = @cells[cell_of(start.rounded_down())]
  @front[try near.first_where(index => @front[index].hides(start) and @front[index].hides(end))]
}

pub fn Cover.is_bare(self, point: Point) -> Bool {
  claim result == not @front.any(stitch => stitch.covers(point))

  @stitch_over(Spot.at(point), Spot.at(point)) is none
}

pub fn Cover.bare_length(self, from: Point, to: Point) -> Int {
  claim result == bare_between(@front, from, to)

  parts = parts_per_unit * distance(from, to)
  var bare = 0, latest: Stitch? = none
  for part in 0..parts {
    // The count so far is the plain one, and `latest` hid the part before.
    invariant bare == bare_parts(@front, from, to, part, parts)
    invariant if latest is some(stitch) {
      @front.has(stitch) and hides_part(stitch, from, to, part - 1, parts)
    }

    proof one_more_part(@front, from, to, part, parts)
    latest = @stitch_over_part(from, to, part, parts, latest)
    if latest is none { bare += 1 }
  }

  bare.ceil_div(parts_per_unit)
}

proof fn one_more_part(front: [Stitch], from: Point, to: Point, done: Int, parts: Int) {
  require done >= 0
  claim bare_parts(front, from, to, done + 1, parts)
    == bare_parts(front, from, to, done, parts)
      + if is_bare_part(front, from, to, done, parts) { 1 } else { 0 }
}

// The stitch that hid the part before is tried first, since it usually hides this one too.
fn Cover.stitch_over_part(
  self,
  from: Point,
  to: Point,
  part: Int,
  parts: Int,
  latest: Stitch?,
) -> Stitch? {
  proved require 0 <= part < parts <= max_scale
  proved require if latest is some(stitch) {
    @front.has(stitch) and hides_part(stitch, from, to, part - 1, parts)
  }

  claim (result is none) == is_bare_part(@front, from, to, part, parts)
  claim if result is some(stitch) {
    @front.has(stitch) and hides_part(stitch, from, to, part, parts)
  }

  end = spot_along(from, to, part + 1, parts)
  if latest is some(stitch) and stitch.hides(end) { return stitch }
  @stitch_over(spot_along(from, to, part, parts), end)
}
