// Plain geometry for tests to hold the rules against. It shares no code or figures with them.
import ./rules/stitch { Kind, Stitch }
import ./sketch/vector { Vector }

// Stem stitch is 1 mm wide, a satin thread is 0.8 mm, and a knot is 2.4 mm.
table half_width(kind: Kind) -> F64 {
  :stem  => 5.0
  :satin => 4.0
  :knot  => 12.0
}

// How far inside the edge of the stitch's thread a place is. It's negative for one that's outside.
pub fn depth_in(stitch: Stitch, place: Vector) -> F64 {
  (up, down) = (Vector.at(stitch.up), Vector.at(stitch.down))
  share = ((place - up).dot(down - up) / (down - up).dot(down - up)).clamp(0.0, 1.0)
  half_width(stitch.kind) - (place - up.toward(down, share)).length()
}

// How much of the line from `start` to `end` would be bare if every thread spread further by
// `margin`. This works out where the line crosses each edge, so it misses no sliver.
pub fn bare_along(start: Vector, end: Vector, stitches: [Stitch], margin: F64) -> F64 {
  (length, heading) = ((end - start).length(), (end - start).unit())
  hidden = stitches.filter_map(stitch => {
    [up, down] = [stitch.up, stitch.down].map(hole => {
      offset = Vector.at(hole) - start
      Vector { x: offset.dot(heading), y: offset.dot(heading.turned()) }
    }) else panic("a stitch has two holes")

    crossings = crossings_of_axis(up, down, half_width(stitch.kind) + margin)
    (try crossings.min(), try crossings.max())
  })

  var bare = 0.0, reached = 0.0
  for (from, to) in hidden.sorted_by(stretch => stretch.0) {
    bare += max(min(from, length) - reached, 0.0)
    reached = max(reached, to)
  }

  bare + max(length - reached, 0.0)
}

// Where the x axis crosses the circle round each hole, and the thread's two straight sides.
fn crossings_of_axis(up: Vector, down: Vector, radius: F64) -> List<F64> {
  var crossings = List<F64>()
  for hole in [up, down].filter(hole => hole.y.abs() < radius) {
    half_chord = (radius * radius - hole.y * hole.y).sqrt()
    crossings.extend([hole.x - half_chord, hole.x + half_chord])
  }

  for side in [-radius, radius] {
    aside = (down - up).unit().turned() * side
    (a, b) = (up + aside, down + aside)
    if a.y * b.y < 0.0 { crossings.push(a.toward(b, a.y / (a.y - b.y)).x) }
  }

  crossings
}
