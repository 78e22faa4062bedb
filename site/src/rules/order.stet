// The order in which runs are sewn. Tidying may change it, but only in ways that can't be seen from
// the front. Each color has a needle of its own, which waits on the back while another is in use.
import ./cloth { Point }
import ./run { Run, front_of, overlap }
import ./stitch { Stitch }

part proofs/order

// A run's position in the list of runs, which is in the order that they were drawn.
pub type Turn = Int

// Every run is sewn just once.
pub spec fn sews_all(turns: [Turn], runs: [Run]) -> Bool {
  is_permutation(turns, range_list(0, runs.size))
}

// Whatever was drawn on top is sewn on top.
pub spec fn keeps_layers(turns: [Turn], runs: [Run]) -> Bool {
  every later, turn in turns {
    0 <= turn < runs.size and every earlier in turns[..later] {
      if turn < earlier < runs.size { not overlap(runs[earlier], runs[turn]) }
    }
  }
}

// A run is sewn whole, from its first stitch to its last. Even satin can't be sewn from its other
// end, since each of its threads laps over the one before.
pub spec fn run_by_run(turns: [Turn], runs: [Run]) -> [Stitch] {
  turns.flat_map(turn => as_sewn(turn, runs))
}

spec fn as_sewn(turn: Turn, runs: [Run]) -> [Stitch] {
  if 0 <= turn < runs.size { runs[turn].stitches } else { [] }
}

// Every stitch whose thread or shadow may lie over a point once they're sewn in this order, from
// the cloth up.
pub spec fn pile_at(point: Point, stitches: [Stitch]) -> [Stitch] {
  stitches.filter(stitch => stitch.footprint().has(point))
}

pub fn drawn_order(runs: [Run]) -> List<Turn> {
  claim sews_all(result, runs) and keeps_layers(result, runs)
  claim run_by_run(result, runs) == front_of(runs)

  List.filled_by(runs.size, run => run)
}

// The stitches, in the order that the needles make them.
pub fn sewing_order(turns: [Turn], runs: [Run]) -> List<Stitch> {
  proved require sews_all(turns, runs) and keeps_layers(turns, runs)
  claim result == run_by_run(turns, runs)
  claim is_permutation(result, front_of(runs))
  claim every point: Point { pile_at(point, result) == pile_at(point, front_of(runs)) }

  proof same_stitches(turns, runs)
  prove every point: Point {
    pile_at(point, run_by_run(turns, runs)) == pile_at(point, front_of(runs))
  } by {
    same_pile(point, turns, runs)
  }

  turns.flat_map(turn => runs[turn].stitches)
}
