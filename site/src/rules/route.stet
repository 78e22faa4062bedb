// Takes one color from stitch to stitch, and chooses at each gap between carrying and cutting.
import json { Json }
import ./cloth { Point, centimeter, distance, millimeter }
import ./cover { Cover, bare_between }
import ./floss { Floss }
import ./run { Run, front_of }
import ./stitch { Stitch }
import ./thread { Thread, tail_length }

pub const max_allowance = 100 * millimeter

// The most bare cloth that a dark thread may cross in one carry.
pub type Allowance = Int where 0 <= it <= max_allowance

// The longest thread that the needle takes, in centimeters.
pub type Longest = Int where 20 <= it <= 100

// A tidy embroiderer also cuts a thread of any color, if two new tails take less than the carry.
pub data Habits { allowance: Allowance, is_tidy: Bool, longest_cm: Longest = 50 }
pub Habits is Json

pub fn Habits.longest(self) -> Int { @longest_cm * centimeter }
pub fn Habits.untidied(self) -> Habits { Habits { ..self, is_tidy: false } }

pub spec fn stitches_of(threads: [Thread]) -> [Stitch] {
  threads.flat_map(thread => thread.stitches())
}

pub spec fn would_show(
  floss: Floss,
  from: Point,
  to: Point,
  front: [Stitch],
  allowance: Int,
) -> Bool {
  floss.is_dark() and bare_between(front, from, to) > allowance
}

pub spec fn calls_for_cut(
  floss: Floss,
  from: Point,
  to: Point,
  front: [Stitch],
  habits: Habits,
) -> Bool {
  from == to
    or would_show(floss, from, to, front, habits.allowance)
    or (habits.is_tidy and distance(from, to) > 2 * tail_length)
}

spec fn is_well_carried(thread: Thread, floss: Floss, front: [Stitch], habits: Habits) -> Bool {
  every carry in thread.carries() {
    not calls_for_cut(floss, carry.from, carry.to, front, habits)
  }
}

// Every gap that's carried may be carried. Every gap that's cut had to be, or else one thread would
// be too long if it did the work of those on both sides.
pub spec fn is_well_cut(threads: [Thread], floss: Floss, front: [Stitch], habits: Habits) -> Bool {
  (every thread in threads { is_well_carried(thread, floss, front, habits) })
    and (every i in 1..threads.size {
      calls_for_cut(floss, threads[i - 1].last_hole(), threads[i].first_hole(), front, habits)
        or threads[i - 1].length_with(threads[i]) > habits.longest()
    })
}

fn should_cut(floss: Floss, from: Point, to: Point, cover: Cover, habits: Habits) -> Bool {
  claim result == calls_for_cut(floss, from, to, cover.front, habits)

  if from == to { return true }
  if habits.is_tidy and distance(from, to) > 2 * tail_length { return true }
  floss.is_dark() and cover.bare_length(from, to) > habits.allowance
}

// The threads that sew this color's runs, in the order in which they're given.
pub fn route(floss: Floss, runs: [Run], cover: Cover, habits: Habits) -> List<Thread> {
  claim stitches_of(result) == front_of(runs).filter(stitch => stitch.floss == floss)
  claim is_well_cut(result, floss, cover.front, habits)
  claim every thread in result { thread.length <= habits.longest() }

  var threads = List<Thread>()
  for done, run in runs {
    invariant stitches_of(threads) == front_of(runs[..done]).filter(sewn => sewn.floss == floss)
    invariant is_well_cut(threads, floss, cover.front, habits)
    invariant every thread in threads { thread.length <= habits.longest() }

    if run.first().floss != floss { continue }
    for part in parts_of(run, cover, habits) { sew_part(edit threads, part, floss, cover, habits) }
  }

  threads
}

// The threads that a run would take by itself, if thread never ran out.
fn parts_of(run: Run, cover: Cover, habits: Habits) -> List<Thread> {
  claim stitches_of(result) == run.stitches
  claim every part in result {
    is_well_carried(part, run.first().floss, cover.front, habits)
  }

  var parts = List<Thread>()
  for done, stitch in run.stitches {
    invariant stitches_of(parts) == run.stitches[..done]

    if parts.last() is some(last)
        and not should_cut(stitch.floss, last.last_hole(), stitch.up, cover, habits) {
      parts[parts.size - 1].join(Thread(stitch))
    } else {
      parts.push(Thread(stitch))
    }
  }

  parts
}

// A join shows, so a part is kept whole unless it's too long for any thread.
fn sew_part(edit threads: List<Thread>, part: Thread, floss: Floss, cover: Cover, habits: Habits) {
  if part.length <= habits.longest() { return sew_whole(edit threads, part, floss, cover, habits) }
  for stitch in part.stitches() {
    sew_whole(edit threads, Thread(stitch), floss, cover, habits)
  }
}

// Goes on with the last thread if it may be carried to `next` and has enough left.
fn sew_whole(edit threads: List<Thread>, next: Thread, floss: Floss, cover: Cover, habits: Habits) {
  if threads.last() is some(last)
      and last.length_with(next) <= habits.longest()
      and not should_cut(floss, last.last_hole(), next.first_hole(), cover, habits) {
    threads[threads.size - 1].join(next)
  } else {
    threads.push(next)
  }
}
