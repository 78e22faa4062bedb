// Plain geometry for tests to hold the rules against. It shares no code or figures with them.
import ./rules/stitch { Kind, Stitch }
import ./sketch/vector { Vector }

// Stem stitch is 1 mm wide, a satin thread is 0.8 mm, and a knot is 2.4 mm.
table half_width(kind: Kind) -> F64 {
  :stem  => 5.0
  :satin => 4.0
  :knot  => 12.0
}

// How far inside the edge of the stitch's thread a place is. It's negative for one that's outside.
pub fn depth_in(stitch: Stitch, place: Vector) -> F64 {
  (up, down) = (Vector.at(stitch.up), Vector.at(stitch.down))
  share = ((place - up).dot(down - up) / (down - up).dot(down - up)).clamp(0.0, 1.0)
  half_width(stitch.kind) - (place - up.toward(down, share)).length()
}
