// A slow embroiderer, who works from the README's words one stitch at a time. Only the
// dark colors, the bare cloth and the tidy order are taken from the rules.
import ./rules/cloth { Point }
import ./rules/cover { Cover }
import ./rules/floss { Floss }
import ./rules/habits { Habits }
import ./rules/run { Run, front_of }
import ./rules/step { Step }
import ./rules/stitch { Stitch }
import ./rules/tidy { nearest_first }
import ./sketch/vector { Vector }

// The stitches of each thread, and which thread makes each stitch in the order of sewing.
pub data Work { spare_cm: Int, threads: List<List<Stitch>> = [], order: List<(Int, Stitch)> = [] }

fn gap(from: Point, to: Point) -> Int {
  (Vector.at(to) - Vector.at(from)).length().ceil().to_int() else panic("it's too far")
}

fn Work.thread_for(self, stitches: [Stitch]) -> Int {
  holes = stitches.flat_map(stitch => [stitch.up, stitch.down])
  var length = 300 + 100 * @spare_cm + 120 * stitches.count(stitch => stitch.kind == :knot)
  for i in 1..holes.size { length += gap(holes[i - 1], holes[i]) }
  length
}

fn has_to_cut(last: Stitch, next: Stitch, cover: Cover, habits: Habits) -> Bool {
  last.down == next.up
    or (habits.is_tidy and gap(last.down, next.up) > 300 + 100 * habits.spare_cm)
    or (next.floss.is_dark() and cover.bare_length(last.down, next.up) > habits.allowance)
}

fn sew(runs: [Run], cover: Cover, habits: Habits) -> Work {
  longest = 100 * habits.longest_cm
  var work = Work { spare_cm: habits.spare_cm }
  for run in runs {
    stitches = run.stitches
    begins_part = List.filled_by(
      stitches.size,
      i => i == 0 or has_to_cut(stitches[i - 1], stitches[i], cover, habits),
    )
    for i, stitch in stitches {
      part = stitches[i..begins_part[i + 1..].find(true).map(n => i + 1 + n) else stitches.size]
      ahead = if begins_part[i] and work.thread_for(part) <= longest { part } else { part[..1] }
      in_needle = work.threads.find_last_where(thread => thread[0].floss == stitch.floss)
      if in_needle is some(thread)
          and work.threads[thread].last() is some(last)
          and not has_to_cut(last, stitch, cover, habits)
          and work.thread_for(work.threads[thread] + ahead) <= longest {
        work.threads[thread].push(stitch)
        work.order.push((thread, stitch))
      } else {
        work.order.push((work.threads.size, stitch))
        work.threads.push([stitch])
      }
    }
  }

  work
}

pub fn Work.threads_of(self, floss: Floss) -> List<List<Stitch>> {
  @threads.filter(thread => thread[0].floss == floss)
}

fn Work.length(self) -> Int { @threads.sum(thread => @thread_for(thread)) }

pub fn Work.needed_mm(self) -> Int {
  Floss.all.sum(floss => @threads_of(floss).sum(thread => @thread_for(thread)).ceil_div(10))
}

pub fn embroider(runs: [Run], habits: Habits) -> Work {
  cover = Cover(front_of(runs))
  untidy = sew(runs, cover, Habits { ..habits, is_tidy: false })
  if not habits.is_tidy { return untidy }
  var tidy = sew(runs, cover, habits)
  reordered = sew(nearest_first(runs).map(turn => runs[turn]), cover, habits)
  if reordered.length() < tidy.length() and reordered.needed_mm() <= tidy.needed_mm() {
    tidy = reordered
  }

  if tidy.length() > untidy.length() or tidy.needed_mm() > untidy.needed_mm() {
    untidy
  } else {
    tidy
  }
}

pub fn Work.steps(self) -> List<Step> {
  var made = List.filled(@threads.size, 0)
  var steps = List<Step>()
  for in_a_row in @order.chunks_by(turn => turn.0) {
    thread = in_a_row[0].0
    is_new = made[thread] == 0
    made[thread] += in_a_row.size
    steps.push(Step {
      floss: @threads[thread][0].floss,
      stitches: in_a_row.map(turn => turn.1),
      new_thread_mm: if is_new { @thread_for(@threads[thread]).ceil_div(10) } else { none },
      fastens_off: made[thread] == @threads[thread].size,
    })
  }

  steps
}
