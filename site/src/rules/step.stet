// The route as an order of work.
import ./cloth { Point, millimeter }
import ./floss { Floss }
import ./plan { Plan }
import ./stitch { Stitch }

// As many stitches in a row as one thread makes. `new_thread` is the whole length of the one that
// the step starts, in millimeters, and is none if it picks up the one that was left waiting.
pub data Step { floss: Floss, stitches: List<Stitch>, new_thread: Int?, fastens_off: Bool }

pub fn Step.first_hole(self) -> Point { @stitches[0].up }

// Whether these steps leave a needle of this color threaded.
spec fn is_waiting(floss: Floss, steps: [Step]) -> Bool {
  last = steps.last() else return false
  if last.floss == floss {
    not last.fastens_off
  } else {
    is_waiting(floss, steps[..steps.size - 1])
  }
}

// How many threads a color has started, and how many stitches the latest still has to make.
data Needle { started: Int = 0, left: Int = 0 }

pub fn steps_of(plan: Plan) -> List<Step> {
  // Following them sews every stitch once, in the route's order.
  claim result.flat_map(step => step.stitches) == plan.stitches

  // A thread is picked up just when one is waiting.
  claim every i, step in result {
    (step.new_thread is none) == is_waiting(step.floss, result[..i])
  }

  var needles = List.filled(Floss.all.size, Needle {})
  var steps = List<Step>()
  for stitch in plan.stitches {
    floss = stitch.floss
    edit needle = needles[Int(floss)]
    if needle.left == 0 {
      thread = plan.skeins[Int(floss)].threads[needle.started]
      needle = Needle { started: needle.started + 1, left: thread.stitches().size }
      new_thread = thread.length.ceil_div(millimeter)
      steps.push(Step { floss, stitches: [], new_thread, fastens_off: false })
    } else if steps[steps.size - 1].floss != floss {
      steps.push(Step { floss, stitches: [], new_thread: none, fastens_off: false })
    }

    needle.left -= 1
    edit step = steps[steps.size - 1]
    step.stitches.push(stitch)
    step.fastens_off = needle.left == 0
  }

  steps
}
