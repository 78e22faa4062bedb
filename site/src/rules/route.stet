// Takes one color from stitch to stitch, and chooses at each gap between carrying and cutting.
import json { Json }
import ./cloth { Point, distance, millimeter }
import ./cover { Cover, bare_between }
import ./floss { Floss }
import ./stitch { Stitch }
import ./thread { Thread, tail_length }

pub const max_allowance = 100 * millimeter

// The most bare cloth that a dark thread may cross in one carry.
pub type Allowance = Int where 0 <= it <= max_allowance

// A tidy embroiderer also cuts a thread of any color, if two new tails take less than the carry.
pub data Habits { allowance: Allowance, is_tidy: Bool }
pub Habits is Json

pub spec fn would_show(
  floss: Floss,
  from: Point,
  to: Point,
  front: [Stitch],
  allowance: Int,
) -> Bool {
  floss.is_dark() and bare_between(front, from, to) > allowance
}

pub spec fn calls_for_cut(
  floss: Floss,
  from: Point,
  to: Point,
  front: [Stitch],
  habits: Habits,
) -> Bool {
  from == to
    or would_show(floss, from, to, front, habits.allowance)
    or (habits.is_tidy and distance(from, to) > 2 * tail_length)
}

// Every gap that's carried may be carried, and every gap that's cut had to be.
pub spec fn is_well_cut(threads: [Thread], floss: Floss, front: [Stitch], habits: Habits) -> Bool {
  (every thread in threads {
    every carry in thread.carries() {
      not calls_for_cut(floss, carry.from, carry.to, front, habits)
    }
  })
    and (every i in 1..threads.size {
      calls_for_cut(floss, threads[i - 1].last_hole(), threads[i].first_hole(), front, habits)
    })
}

fn should_cut(floss: Floss, from: Point, to: Point, cover: Cover, habits: Habits) -> Bool {
  claim result == calls_for_cut(floss, from, to, cover.front, habits)

  if from == to { return true }
  if habits.is_tidy and distance(from, to) > 2 * tail_length { return true }
  floss.is_dark() and cover.bare_length(from, to) > habits.allowance
}

// The threads that sew this color's stitches, in the order in which they're given.
pub fn route(floss: Floss, stitches: [Stitch], cover: Cover, habits: Habits) -> List<Thread> {
  claim result.flat_map(thread => thread.stitches())
    == stitches.filter(stitch => stitch.floss == floss)
  claim is_well_cut(result, floss, cover.front, habits)

  var threads = List<Thread>()
  for done, stitch in stitches {
    invariant threads.flat_map(thread => thread.stitches())
      == stitches[..done].filter(sewn => sewn.floss == floss)
    invariant is_well_cut(threads, floss, cover.front, habits)

    if stitch.floss != floss { continue }
    if threads.is_empty()
        or should_cut(floss, threads[threads.size - 1].last_hole(), stitch.up, cover, habits) {
      threads.push(Thread(stitch))
    } else {
      threads[threads.size - 1].carry_to(stitch)
    }
  }

  threads
}
