// Why a color's threads make just its stitches, as each run and each part is added.
part of route

proof fn one_more_run(runs: [Run], done: Int, floss: Floss) {
  require 0 <= done < runs.size

  spec added = if runs[done].first().floss == floss { runs[done].stitches } else { [] }
  claim stitches_in(runs[..done + 1], floss) == stitches_in(runs[..done], floss) + added

  prove runs[..done + 1].flat_map(run => run.stitches)
    == runs[..done].flat_map(run => run.stitches) + runs[done].stitches
}

proof fn last_one_grew(before: [Thread], after: [Thread], added: [Stitch]) {
  spec last = before.size - 1

  require after.size == before.size > 0 and identical(after[..last], before[..last])
  require after[last].stitches() == before[last].stitches() + added

  claim stitches_of(after) == stitches_of(before) + added

  prove stitches_of(before) == stitches_of(before[..last]) + before[last].stitches()
  prove stitches_of(after) == stitches_of(after[..last]) + after[last].stitches()
}
