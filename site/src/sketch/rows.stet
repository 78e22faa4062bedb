// Rules parallel lines across a shape, and finds the stretches of them that are inside it.
import ../rules/cloth { sewing_radius }
import ./outline { Disc }
import ./proofs/bounds { max_apart }
import ./vector { Vector }

part proofs/rows

// The distance from one satin thread to the next. They're wider than this, so no cloth shows.
const row_gap = 6.0

// Rounding moves a hole by less than this margin, so that a row which ends at the rim is still
// sewn.
const rim = F64(sewing_radius) - 1.0

// A stretch of one row. Rows are numbered from the middle of the hoop, and `start` and `end` are
// measured along the row.
pub type Span { pub readonly row: Int, pub readonly start: F64, pub readonly end: F64 }
  claim -max_row <= @row <= max_row and is_in_reach(@start) and is_in_reach(@end)

pub fn Span.length(self) -> F64 { @end - @start }

// Another stretch of the same row.
pub fn Span.between(self, start: F64, end: F64) -> Span {
  proved require is_in_reach(start) and is_in_reach(end)

  Span { ..self, start, end }
}

// This is negative if there's a gap between them.
pub fn Span.overlap(self, other: Span) -> F64 { min(@end, other.end) - max(@start, other.start) }

// `grain` is the direction of the rows.
pub fn Span.ends(self, grain: Vector) -> (Vector, Vector) {
  claim if grain.is_within(1.0) and 0.0 <= @length() <= longest_span {
    result.0.is_within(end_reach)
      and result.1.is_within(end_reach)
      and result.0.is_near(result.1, max_apart)
  }

  origin = grain.turned() * (F64(@row) * row_gap)
  (origin + grain * @start, origin + grain * @end)
}

// The spans come row by row, and from start to end within each.
pub fn spans_inside(discs: [Disc], grain: Vector) -> List<Span> {
  var rows = Map<Int, List<Span>>()
  for disc in discs {
    for chord in chords(disc, grain) { absorb(edit rows.get_or_insert(chord.row, []), chord) }
  }

  var spans = List<Span>()
  for row in rows.keys().sorted() {
    var merged = List<Span>()
    for span in rows[row].sorted_by(span => span.start) { absorb(edit merged, span) }
    spans.extend(merged)
  }

  spans
}

// Where the rows cross a disc, as far as the rim.
fn chords(disc: Disc, grain: Vector) -> List<Span> {
  (along, across) = (disc.center.dot(grain), disc.center.dot(grain.turned()))
  first = ((across - disc.radius) / row_gap).ceil().to_int_clamped()
  last = ((across + disc.radius) / row_gap).floor().to_int_clamped()
  var found = List<Span>()
  for row in first..=last {
    half = half_chord(disc.radius, F64(row) * row_gap - across)
    limit = half_chord(rim, F64(row) * row_gap)
    proof beyond_the_rim(row)
    (start, end) = (max(along - half, -limit), min(along + half, limit))
    if start < end { found.push(Span { row, start, end }) }
  }

  found
}

fn half_chord(radius: F64, offset: F64) -> F64 {
  max(radius * radius - offset * offset, 0.0).sqrt()
}

// Joins a span to the last one if they touch, and otherwise adds it.
fn absorb(edit spans: List<Span>, span: Span) {
  if spans.last() is some(last) and last.overlap(span) >= 0.0 {
    spans[spans.size - 1] = Span {
      ..span,
      start: min(last.start, span.start),
      end: max(last.end, span.end),
    }
  } else {
    spans.push(span)
  }
}
