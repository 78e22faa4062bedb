// Why an order that keeps the layers leaves the front as it was drawn.
part of order

// A stitch is counted run by run, and the total doesn't depend on the order of the runs.
proof fn same_stitches(turns: [Turn], runs: [Run]) {
  require sews_all(turns, runs) and keeps_layers(turns, runs)
  claim is_permutation(run_by_run(turns, runs), front_of(runs))

  prove every stitch: Stitch {
    run_by_run(turns, runs).count_of(stitch) == front_of(runs).count_of(stitch)
  } by {
    count_as_sewn(stitch, turns, runs)
    count_as_drawn(stitch, runs.size, runs)

    // Those two sums have the same terms.
    permutation_sum(turns, range_list(0, runs.size), run => count_in(stitch, run, runs))
  }
}

spec fn count_in(stitch: Stitch, run: Int, runs: [Run]) -> Int {
  if 0 <= run < runs.size { runs[run].stitches.count_of(stitch) } else { 0 }
}

proof fn count_as_sewn(stitch: Stitch, turns: [Turn], runs: [Run]) {
  claim run_by_run(turns, runs).count_of(stitch) == turns.sum(run => count_in(stitch, run, runs))

  if turns.size > 0 { count_as_sewn(stitch, turns[..turns.size - 1], runs) }
}

proof fn count_as_drawn(stitch: Stitch, size: Int, runs: [Run]) {
  require 0 <= size <= runs.size
  claim runs[..size].flat_map(run => run.stitches).count_of(stitch)
    == range_list(0, size).sum(run => count_in(stitch, run, runs))

  if size > 0 { count_as_drawn(stitch, size - 1, runs) }
}

// A pile is built run by run too. The runs that reach the point all overlap there, so they keep
// their order, and the others add nothing.
proof fn same_pile(point: Point, turns: [Turn], runs: [Run]) {
  require sews_all(turns, runs) and keeps_layers(turns, runs)
  claim pile_at(point, run_by_run(turns, runs)) == pile_at(point, front_of(runs))

  pile_as_sewn(point, turns, runs)
  pile_as_drawn(point, runs.size, runs)
  same_runs_reach(point, turns, runs)
  filter_flat_map(turns, run => reaches(point, run, runs), run => pile_in(point, run, runs))
  filter_flat_map(
    range_list(0, runs.size),
    run => reaches(point, run, runs),
    run => pile_in(point, run, runs),
  )
}

spec fn reaches(point: Point, run: Int, runs: [Run]) -> Bool {
  0 <= run < runs.size and runs[run].stitches.any(stitch => stitch.footprint().has(point))
}

spec fn pile_in(point: Point, run: Int, runs: [Run]) -> List<Stitch> {
  claim reaches(point, run, runs) or result.size == 0

  if 0 <= run < runs.size { pile_at(point, runs[run].stitches) } else { [] }
}

proof fn piles_join(point: Point, lower: [Stitch], upper: [Stitch]) {
  claim pile_at(point, lower + upper) == pile_at(point, lower) + pile_at(point, upper)
}

proof fn pile_as_sewn(point: Point, turns: [Turn], runs: [Run]) {
  claim pile_at(point, run_by_run(turns, runs)) == turns.flat_map(run => pile_in(point, run, runs))

  last = turns.last() else return
  earlier = turns[..turns.size - 1]
  pile_as_sewn(point, earlier, runs)
  prove run_by_run(turns, runs) == run_by_run(earlier, runs) + as_sewn(last, runs)
  piles_join(point, run_by_run(earlier, runs), as_sewn(last, runs))
}

proof fn pile_as_drawn(point: Point, size: Int, runs: [Run]) {
  require 0 <= size <= runs.size
  claim pile_at(point, runs[..size].flat_map(run => run.stitches))
    == range_list(0, size).flat_map(run => pile_in(point, run, runs))

  if size == 0 { return }
  pile_as_drawn(point, size - 1, runs)
}

spec fn reaching(point: Point, order: [Int], runs: [Run]) -> [Int] {
  order.filter(run => reaches(point, run, runs))
}

proof fn same_runs_reach(point: Point, turns: [Turn], runs: [Run]) {
  require sews_all(turns, runs) and keeps_layers(turns, runs)
  claim reaching(point, turns, runs) == reaching(point, range_list(0, runs.size), runs)

  // Both lists have the same runs, and keeping the layers puts the first in order too.
  reaching_is_sorted(point, turns, runs)
  permutation_sorted(
    reaching(point, turns, runs),
    reaching(point, range_list(0, runs.size), runs),
    (a, b) => a < b,
  )
}

proof fn reaching_is_sorted(point: Point, order: [Int], runs: [Run]) {
  require every later in 0..order.size {
    every earlier in 0..later {
      if reaches(point, order[earlier], runs) and reaches(point, order[later], runs) {
        order[earlier] <= order[later]
      }
    }
  }

  spec found = reaching(point, order, runs)
  claim every later in 0..found.size {
    every earlier in 0..later { found[earlier] <= found[later] }
  }

  if order.size > 0 { reaching_is_sorted(point, order[..order.size - 1], runs) }
}
