// The route as an order of work.
import ./cloth { Point, millimeter, whole_mm }
import ./floss { Floss }
import ./plan { Plan }
import ./stitch { Stitch }
import ./thread { Thread, walked_length }

// As many stitches in a row as one thread makes. `new_thread_mm` is the length of the one that
// the step starts. It's none if the step picks up a waiting one.
pub data Step { floss: Floss, stitches: List<Stitch>, new_thread_mm: Int?, fastens_off: Bool }

pub fn Step.first_hole(self) -> Point { @stitches[0].up }

// Whether these steps leave a needle of this color threaded.
spec fn is_waiting(floss: Floss, steps: [Step]) -> Bool {
  last = steps.last() else return false
  if last.floss == floss {
    not last.fastens_off
  } else {
    is_waiting(floss, steps[..steps.size - 1])
  }
}

// A thread is picked up just when one is waiting, so none is dropped half used either.
spec fn can_be_followed(steps: [Step]) -> Bool {
  every i, step in steps {
    (step.new_thread_mm is none) == is_waiting(step.floss, steps[..i])
  }
}

spec fn asks_for_at_most(steps: [Step], longest: Int) -> Bool {
  every step in steps {
    if step.new_thread_mm is some(length) { length * millimeter <= longest }
  }
}

// The lengths that these steps say to cut from a color, in order.
spec fn lengths_to_cut(floss: Floss, steps: [Step]) -> [Int] {
  steps.filter_map(step => if step.floss == floss { step.new_thread_mm } else { none })
}

// In whole millimeters, rounded up.
spec fn lengths_with_spare(threads: [Thread], spare: Int) -> [Int] {
  threads.map(thread => (walked_length(thread, spare) + millimeter - 1) / millimeter)
}

spec fn stitch_count(threads: [Thread]) -> Int {
  threads.flat_map(thread => thread.stitches()).size
}

// How many threads a color has started, and how many stitches the latest still has to make.
data Needle { started: Size = 0, left: Size = 0 }

pub fn steps_of(plan: Plan) -> List<Step> {
  // Following them sews every stitch once, in the route's order.
  claim result.flat_map(step => step.stitches) == plan.stitches
  claim can_be_followed(result)
  claim asks_for_at_most(result, plan.habits.longest())

  // They start each of the plan's threads once, with one spare, and start no other.
  claim every floss: Floss {
    lengths_to_cut(floss, result)
      == lengths_with_spare(plan.skein(floss).threads, plan.habits.spare())
  }

  var needles = List.filled(Floss.all.size, Needle {})
  var steps = List<Step>()
  for done, stitch in plan.stitches {
    // A needle is waiting just when its thread has stitches left to make.
    invariant every floss: Floss { is_waiting(floss, steps) == (needles[Int(floss)].left > 0) }
    invariant every floss: Floss {
      (threads, at) = (plan.skein(floss).threads, needles[Int(floss)])
      at.started <= threads.size
        and lengths_to_cut(floss, steps)
          == lengths_with_spare(threads[..at.started], plan.habits.spare())
        and stitch_count(threads[..at.started])
          == plan.stitches[..done].filter(it => it.floss == floss).size + at.left
    }

    edit needle = needles[Int(stitch.floss)]
    var new_thread_mm: Int? = none
    if needle.left == 0 {
      thread = plan.skein(stitch.floss).threads[needle.started]
      needle = Needle { started: needle.started + 1, left: thread.stitches().size }
      new_thread_mm = whole_mm(thread.length)
    }

    needle.left -= 1
    add_stitch(edit steps, stitch, new_thread_mm, needle.left == 0)
  }

  prove every floss: Floss {
    needles[Int(floss)].started == plan.skein(floss).threads.size
  } by {
    none_left_over(plan.skein(floss).threads, needles[Int(floss)].started)
  }

  steps
}

// Every thread makes a stitch, so it takes all of them to make all the stitches.
proof fn none_left_over(threads: [Thread], started: Int) {
  require 0 <= started <= threads.size
  claim started == threads.size or stitch_count(threads[..started]) < stitch_count(threads)

  if started < threads.size { none_left_over(threads[..threads.size - 1], started) }
}

// The stitch joins the last step, if the same thread makes it.
fn add_stitch(edit steps: List<Step>, stitch: Stitch, new_thread_mm: Int?, fastens_off: Bool) {
  proved require can_be_followed(steps)
    and (new_thread_mm is none) == is_waiting(stitch.floss, steps)
  claim can_be_followed(steps)
  claim every step in steps {
    step.new_thread_mm == new_thread_mm
      or (old steps).any(it => it.new_thread_mm == step.new_thread_mm)
  }

  claim steps.flat_map(step => step.stitches)
    == (old steps).flat_map(step => step.stitches) + [stitch]
  claim every floss: Floss {
    is_waiting(floss, steps)
      == if floss == stitch.floss { not fastens_off } else { is_waiting(floss, old steps) }
  }

  claim every floss: Floss {
    lengths_to_cut(floss, steps)
      == lengths_to_cut(floss, old steps)
        + if floss == stitch.floss and new_thread_mm is some(length) { [length] } else { [] }
  }

  if new_thread_mm is none and steps.last()?.floss == stitch.floss {
    edit step = steps[steps.size - 1]
    step.stitches.push(stitch)
    step.fastens_off = fastens_off
  } else {
    steps.push(Step { floss: stitch.floss, stitches: [stitch], new_thread_mm, fastens_off })
  }
}
