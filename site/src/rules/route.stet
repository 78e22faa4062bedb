// Takes one color from stitch to stitch, and chooses at each gap between carrying and cutting.
import ./cloth { Point, distance }
import ./cover { Cover, bare_between }
import ./floss { Floss }
import ./habits { Habits }
import ./run { Run }
import ./stitch { Stitch }
import ./thread { Thread, ends_length, fits_any_thread, length_as_one, tail_length }

part proofs/route

pub spec fn stitches_of(threads: [Thread]) -> [Stitch] {
  threads.flat_map(thread => thread.stitches())
}

pub spec fn would_show(
  floss: Floss,
  from: Point,
  to: Point,
  front: [Stitch],
  allowance: Int,
) -> Bool {
  floss.is_dark() and bare_between(front, from, to) > allowance
}

// A needle can't come up through the hole that it has just gone down. A tidy embroiderer also cuts
// a thread of any color, if two new tails and another spare take less than the carry.
pub spec fn calls_for_cut(
  floss: Floss,
  from: Point,
  to: Point,
  front: [Stitch],
  habits: Habits,
) -> Bool {
  from == to
    or would_show(floss, from, to, front, habits.allowance)
    or (habits.is_tidy and distance(from, to) > 2 * tail_length + habits.spare())
}

// Where there's no other reason to cut, tidying does so just when two threads take less than one.
pub proof fn tidying_cuts_to_save(
  first: Thread,
  second: Thread,
  floss: Floss,
  front: [Stitch],
  habits: Habits,
) {
  spec (from, to) = (first.last_hole(), second.first_hole())
  spec (cut, carried) = (first.length + second.length, length_as_one(first, second))

  require first.spare == habits.spare() and second.spare == habits.spare()
  require habits.is_tidy and not calls_for_cut(floss, from, to, front, habits.untidied())

  claim calls_for_cut(floss, from, to, front, habits) == (cut < carried)
}

spec fn is_well_carried(thread: Thread, floss: Floss, front: [Stitch], habits: Habits) -> Bool {
  every carry in thread.carries() {
    not calls_for_cut(floss, carry.from, carry.to, front, habits)
  }
}

// Every gap that's carried may be carried. Every gap that's cut had to be, or else one thread would
// be too long if it did the work of those on both sides.
pub spec fn is_well_cut(threads: [Thread], floss: Floss, front: [Stitch], habits: Habits) -> Bool {
  (every thread in threads { is_well_carried(thread, floss, front, habits) })
    and (every i in 1..threads.size {
      calls_for_cut(floss, threads[i - 1].last_hole(), threads[i].first_hole(), front, habits)
        or length_as_one(threads[i - 1], threads[i]) > habits.longest()
    })
}

// They're cut just where they may be, each has the spare, and none is too long.
spec fn is_sound(threads: [Thread], floss: Floss, front: [Stitch], habits: Habits) -> Bool {
  is_well_cut(threads, floss, front, habits) and every thread in threads {
    thread.spare == habits.spare() and thread.length <= habits.longest()
  }
}

fn should_cut(floss: Floss, from: Point, to: Point, cover: Cover, habits: Habits) -> Bool {
  claim result == calls_for_cut(floss, from, to, cover.front, habits)

  if from == to { return true }
  if habits.is_tidy and distance(from, to) > ends_length(habits.spare()) { return true }
  floss.is_dark() and cover.bare_length(from, to) > habits.allowance
}

spec fn stitches_in(runs: [Run], floss: Floss) -> [Stitch] {
  runs.flat_map(run => run.stitches).filter(stitch => stitch.floss == floss)
}

// The threads that sew this color's runs, in the order in which they're given.
pub fn route(floss: Floss, runs: [Run], cover: Cover, habits: Habits) -> List<Thread> {
  claim stitches_of(result) == stitches_in(runs, floss)
  claim is_sound(result, floss, cover.front, habits)

  var threads = List<Thread>()
  for done, run in runs {
    // The threads so far make just this color's stitches from the runs that are done.
    invariant stitches_of(threads) == stitches_in(runs[..done], floss)
    invariant is_sound(threads, floss, cover.front, habits)

    proof one_more_run(runs, done, floss)
    if run.first().floss == floss { sew_run(edit threads, run, cover, habits) }
  }

  threads
}

fn sew_run(edit threads: List<Thread>, run: Run, cover: Cover, habits: Habits) {
  proved require is_sound(threads, run.first().floss, cover.front, habits)
  claim is_sound(threads, run.first().floss, cover.front, habits)
  claim stitches_of(threads) == stitches_of(old threads) + run.stitches

  parts = parts_of(run, cover, habits)
  for done, part in parts {
    invariant stitches_of(threads) == stitches_of(old threads) + stitches_of(parts[..done])

    sew_part(edit threads, part, run.first().floss, cover, habits)
  }
}

// The threads that a run would take by itself, if thread never ran out.
fn parts_of(run: Run, cover: Cover, habits: Habits) -> List<Thread> {
  claim stitches_of(result) == run.stitches
  claim every part in result {
    part.spare == habits.spare() and is_well_carried(part, run.first().floss, cover.front, habits)
  }

  claim every part in result {
    every stitch in part.stitches() { fits_any_thread(stitch) }
  }

  var parts = List<Thread>()
  for done, stitch in run.stitches {
    invariant stitches_of(parts) == run.stitches[..done]
    invariant every part in parts {
      every sewn in part.stitches() { fits_any_thread(sewn) }
    }

    if parts.last() is some(last)
        and not should_cut(stitch.floss, last.last_hole(), stitch.up, cover, habits) {
      parts[parts.size - 1].join(Thread(stitch, habits.spare()))
    } else {
      parts.push(Thread(stitch, habits.spare()))
    }
  }

  parts
}

// A join shows, so a part is kept whole unless it's too long for any thread.
fn sew_part(edit threads: List<Thread>, part: Thread, floss: Floss, cover: Cover, habits: Habits) {
  proved require is_sound(threads, floss, cover.front, habits)
  proved require part.spare == habits.spare() and is_well_carried(part, floss, cover.front, habits)
  proved require every stitch in part.stitches() { fits_any_thread(stitch) }
  claim is_sound(threads, floss, cover.front, habits)
  claim stitches_of(threads) == stitches_of(old threads) + part.stitches()

  if part.length <= habits.longest() { return sew_whole(edit threads, part, floss, cover, habits) }
  stitches = part.stitches()
  for done, stitch in stitches {
    invariant stitches_of(threads) == stitches_of(old threads) + stitches[..done]

    sew_whole(edit threads, Thread(stitch, habits.spare()), floss, cover, habits)
  }
}

// Goes on with the last thread if it may be carried to `next` and has enough left.
fn sew_whole(edit threads: List<Thread>, next: Thread, floss: Floss, cover: Cover, habits: Habits) {
  proved require is_sound(threads, floss, cover.front, habits)
  proved require is_well_carried(next, floss, cover.front, habits)
  proved require next.spare == habits.spare() and next.length <= habits.longest()
  claim is_sound(threads, floss, cover.front, habits)
  claim stitches_of(threads) == stitches_of(old threads) + next.stitches()

  if threads.last() is some(last)
      and last.length_with(next) <= habits.longest()
      and not should_cut(floss, last.last_hole(), next.first_hole(), cover, habits) {
    spec before = threads
    threads[threads.size - 1].join(next)
    proof last_one_grew(before, threads, next.stitches())
  } else {
    threads.push(next)
  }
}
