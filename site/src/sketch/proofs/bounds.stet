// Why every stitch fits a thread, and the bounds that the proof goes by. They're in tenths of a
// millimeter, and each limits x and y by itself.
//
// 1. A curve's places are at most `longest_link(gap)` apart (proofs/curve.stet).
// 2. A stem stitch spans two links of 58, and each end is moved at most 10 aside, which makes
//    140 (proofs/stem.stet). A satin stitch is a span of at most 190 (satin.stet and rows.stet),
//    and a knot's ends are 4 apart. So every stitch's ends are within `max_apart`, which is 400.
// 3. Rounding the ends to holes makes that 402, and so the holes are at most 570 apart along the
//    diagonal (proofs/needle.stet).
// 4. A knot's coils add 120, which makes 690. That's within the 700, or 7 cm, that the shortest
//    thread has left for a stitch (rules/thread.stet).
//
// The bounds are loose on purpose, since the prover takes the worst case of every rounding. No
// stitch really takes over 2 cm.
import ../../rules/cloth { max_coordinate }

pub const max_apart = 400.0

// The rest say how far from the middle of the hoop things can be, since the prover follows rounding
// only where it knows how large the numbers are.
pub const point_reach = F64(max_coordinate)

// A cut corner lies between two others, but for rounding. A curve's corners are cut twice.
pub const drift_per_cut = 0.5
pub const corner_reach = point_reach + 2.0 * drift_per_cut

// A place lies between two corners, but for rounding.
pub const place_reach = corner_reach + 1.0

// This holds the ends of every kind of stitch, with room to spare.
pub const needle_reach = 5000.0
