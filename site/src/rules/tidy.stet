// Finds an order of sewing that keeps each needle's trips across the back short.
import ./cloth { Point, squared_distance }
import ./floss { Floss }
import ./order { Turn, keeps_layers, sews_all }
import ./run { Run, overlap }

// Always goes on to the nearest run that has nothing left to be sewn beneath it.
pub fn nearest_first(runs: [Run]) -> List<Turn> {
  claim sews_all(result, runs) and keeps_layers(result, runs)

  beneath = List.filled_by(runs.size, run => runs_beneath(run, runs))
  var is_sewn = List.filled(runs.size, false)
  var needles = Map<Floss, Point>()
  var turns = List<Turn>()
  while next_turn(runs, beneath, is_sewn, needles) is some(turn) {
    // The turns so far are the sewn runs, once each, and all that lies beneath those is sewn too.
    invariant every run: Int {
      turns.count_of(run) == if 0 <= run < runs.size and is_sewn[run] { 1 } else { 0 }
    }

    invariant every earlier in turns {
      is_sewn[earlier] and beneath[earlier].all(lower => is_sewn[lower])
    }

    invariant keeps_layers(turns, runs)

    needles[runs[turn].first().floss] = runs[turn].last().down
    is_sewn[turn] = true
    turns.push(turn)
  }

  proof once_in_range(runs.size)
  turns
}

proof fn once_in_range(size: Int) {
  require size >= 0
  claim every n: Int {
    range_list(0, size).count_of(n) == if 0 <= n < size { 1 } else { 0 }
  }

  if size > 0 { once_in_range(size - 1) }
}

fn runs_beneath(top: Size, runs: [Run]) -> List<Size> {
  require top < runs.size
  claim every run in result { run < top }
  claim every run in 0..top {
    if overlap(runs[top], runs[run]) { result.has(run) }
  }

  var found = List<Size>()
  for run in 0..top {
    if runs[top].may_overlap(runs[run]) { found.push(run) }
  }

  found
}

fn next_turn(
  runs: [Run],
  beneath: [List<Size>],
  is_sewn: [Bool],
  needles: Map<Floss, Point>,
) -> Turn? {
  proved require beneath.size == runs.size and is_sewn.size == runs.size
  proved require every top, below in beneath {
    every run in below { run < top }
  }

  claim (result is none) == is_sewn.all(it => it)
  claim if result is some(turn) { is_ready(turn, beneath, is_sewn) }

  // Nothing can be left beneath the first run that isn't sewn, so there is always one to take.
  first = try is_sewn.find(false)
  var best = first, best_gap = Int.max_value()
  for run in first..runs.size {
    if not is_ready(run, beneath, is_sewn) { continue }
    gap = squared_gap_to(runs[run], needles)
    if gap < best_gap { (best, best_gap) = (run, gap) }
  }

  best
}

fn is_ready(run: Turn, beneath: [List<Size>], is_sewn: [Bool]) -> Bool {
  is_sewn.get(run) == false
    and beneath.get(run) is some(below)
    and below.all(lower => is_sewn.get(lower) == true)
}

// The square of how far the run's needle has to go to begin it.
fn squared_gap_to(run: Run, needles: Map<Floss, Point>) -> Int {
  needle = needles.get(run.first().floss) else return 0
  squared_distance(needle, run.first().up)
}
