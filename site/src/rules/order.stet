// The order in which runs are sewn. Tidying may change it, but only in ways that can't be seen from
// the front. Each color has a needle of its own, which waits on the back while another is in use.
import ./run { Run, front_of, overlap }
import ./stitch { Stitch }

// `run` is a position in the list of runs, which is in the order that they were drawn.
pub data Turn { run: Size, is_backward: Bool = false }

// Every run is sewn just once.
pub spec fn sews_all(turns: [Turn], runs: [Run]) -> Bool {
  is_permutation(positions(turns), range_list(0, runs.size))
}

pub spec fn positions(turns: [Turn]) -> [Int] { turns.map(turn => Int(turn.run)) }

// Whatever was drawn on top is sewn on top.
pub spec fn keeps_layers(turns: [Turn], runs: [Run]) -> Bool {
  every later, turn in turns {
    turn.run < runs.size
      and (if turn.is_backward { runs[turn.run].is_reversible() })
      and (every earlier in turns[..later] {
        if turn.run < earlier.run < runs.size { not overlap(runs[earlier.run], runs[turn.run]) }
      })
  }
}

pub fn drawn_order(runs: [Run]) -> List<Turn> {
  claim sews_all(result, runs) and keeps_layers(result, runs)

  List.filled_by(runs.size, run => Turn { run })
}

// The stitches, in the order that the needles make them.
pub fn sewing_order(turns: [Turn], runs: [Run]) -> List<Stitch> {
  proved require sews_all(turns, runs) and keeps_layers(turns, runs)
  claim is_permutation(result, front_of(runs))

  proof same_stitches(turns, runs)
  turns.flat_map(turn => stitches_of(turn, runs))
}

fn stitches_of(turn: Turn, runs: [Run]) -> List<Stitch> {
  if turn.is_backward { runs[turn.run].stitches.reversed() } else { runs[turn.run].stitches }
}

// A stitch is counted run by run, and the total doesn't depend on the order of the runs.
proof fn same_stitches(turns: [Turn], runs: [Run]) {
  require sews_all(turns, runs) and keeps_layers(turns, runs)
  claim is_permutation(turns.flat_map(turn => stitches_of(turn, runs)), front_of(runs))

  prove every stitch: Stitch {
    turns.flat_map(turn => stitches_of(turn, runs)).count_of(stitch)
      == front_of(runs).count_of(stitch)
  } by {
    count_as_sewn(stitch, turns, runs)
    count_as_drawn(stitch, runs.size, runs)

    // Those two sums have the same terms.
    permutation_sum(positions(turns), range_list(0, runs.size), run => count_in(stitch, run, runs))
  }
}

spec fn count_in(stitch: Stitch, run: Int, runs: [Run]) -> Int {
  if 0 <= run < runs.size { runs[run].stitches.count_of(stitch) } else { 0 }
}

proof fn count_as_sewn(stitch: Stitch, turns: [Turn], runs: [Run]) {
  require every turn in turns { turn.run < runs.size }
  claim turns.flat_map(turn => stitches_of(turn, runs)).count_of(stitch)
    == positions(turns).sum(run => count_in(stitch, run, runs))

  if turns.size > 0 { count_as_sewn(stitch, turns[..turns.size - 1], runs) }
}

proof fn count_as_drawn(stitch: Stitch, size: Int, runs: [Run]) {
  require 0 <= size <= runs.size
  claim runs[..size].flat_map(run => run.stitches).count_of(stitch)
    == range_list(0, size).sum(run => count_in(stitch, run, runs))

  if size > 0 { count_as_drawn(stitch, size - 1, runs) }
}
