// Strokes that make up flowers and foliage, for the patterns that come with the page.
import ../rules/floss { Floss }
import ./curve { Curve }
import ./stroke { Nib, Stroke, Width }
import ./vector { Vector }

pub fn at(x: F64, y: F64) -> Vector { Vector { x, y } }

pub fn line(floss: Floss, places: [Vector]) -> Stroke {
  Stroke { floss, nib: :line, points: places.map(place => place.nearest_point()) }
}

pub fn knot(floss: Floss, place: Vector) -> Stroke { line(floss, [place]) }

// A leaf or a petal that reaches out from its base, with a slight curl.
pub fn blade(floss: Floss, nib: Nib, base: Vector, reach: Vector, width: Width) -> Stroke {
  curl = if nib == :leaf { reach.turned() * 0.09 } else { Vector {} }
  Stroke { ..line(floss, [base, base + reach / 2.0 + curl, base + reach]), nib, width }
}

// `count` directions that are evenly spread round a circle, as vectors of this length.
pub fn spokes(count: Size, length: F64, degrees: F64 = 0.0) -> List<Vector> {
  List.filled_by(count, i => Vector.heading(degrees + 360.0 * F64(i) / F64(count)) * length)
}

pub fn petals(floss: Floss, center: Vector, reaches: [Vector], width: Width) -> List<Stroke> {
  reaches.map(reach => blade(floss, :petal, center + reach * 0.12, reach * 0.88, width))
}

pub fn knots(floss: Floss, center: Vector, offsets: [Vector]) -> List<Stroke> {
  offsets.map(offset => knot(floss, center + offset))
}

pub fn rose(center: Vector, radius: F64, outer: Floss, inner: Floss) -> List<Stroke> {
  petals(outer, center, spokes(8, radius, degrees: 10.0), 12)
    + petals(inner, center, spokes(8, radius * 0.62, degrees: 32.0), 6)
    + knots(:marigold, center, spokes(9, 36.0))
    + knots(:butter, center, spokes(4, 15.0))
}

pub fn daisy(center: Vector, radius: F64, floss: Floss) -> List<Stroke> {
  petals(floss, center, spokes(12, radius, degrees: 5.0), 4)
    + knots(:marigold, center, spokes(6, 22.0))
    + [knot(:bark, center)]
}

pub fn floret(center: Vector, floss: Floss) -> List<Stroke> {
  petals(floss, center, spokes(5, 54.0, degrees: center.x), 4) + [knot(:butter, center)]
}

// Pairs of blades about `gap` apart along a stalk, which get shorter toward its tip.
pub fn frond(
  floss: Floss,
  nib: Nib,
  stalk: [Vector],
  gap: F64,
  length: F64,
  width: Width,
) -> List<Stroke> {
  places = Curve(stalk.map(place => place.nearest_point())).places(gap)
  var strokes = List<Stroke>()
  for i in 1..places.size {
    degrees = (places[i] - places[i - 1]).degrees()
    shrunk = length * (1.0 - 0.35 * F64(i) / F64(places.size))
    for turn in [-42.0, 42.0] {
      strokes.push(blade(floss, nib, places[i - 1], Vector.heading(degrees + turn) * shrunk, width))
    }

    if i == places.size - 1 {
      strokes.push(
        blade(
          floss,
          nib,
          places[i].toward(places[i - 1], 0.5),
          Vector.heading(degrees) * shrunk,
          width,
        )
      )
    }
  }

  strokes
}
