// Works out the picture of the back from a plan.
import ../rules/cloth { Point }
import ../rules/floss { Floss }
import ../rules/plan { Plan }
import ../rules/thread { Thread }
import ../sketch/vector { Vector }
import ./marks { Mark }

// The hoop turns like a page, so left and right change places.
pub fn from_behind(point: Point) -> Vector { Vector { x: F64(-point.x), y: F64(point.y) } }

// For each stitch in the order of sewing, the marks that making it leaves on the back. With a
// `followed` color, the other colors leave none.
pub fn marks_by_stitch(plan: Plan, followed: Floss? = none) -> List<List<Mark>> {
  var waiting = Map<Floss, List<List<Mark>>>()
  for skein in plan.skeins {
    marks = skein.threads.flat_map(thread => thread_marks(thread, skein.floss, plan.habits.is_tidy))
    waiting[skein.floss] = marks.reversed()
  }

  var all = List<List<Mark>>()
  for stitch in plan.stitches {
    marks = waiting[stitch.floss].pop() else panic("a plan's threads have all of its stitches")
    all.push(if followed is none or followed == stitch.floss { marks } else { [] })
  }

  all
}

// A thread reaches its first stitch from a tail, and each of the others by a carry.
fn thread_marks(thread: Thread, floss: Floss, is_tidy: Bool) -> List<List<Mark>> {
  var marks: List<List<Mark>> = [[:tail(floss, from_behind(thread.first_hole()), is_tidy)]]
  for carry in thread.carries() {
    marks.push([:carry(floss, from_behind(carry.from), from_behind(carry.to))])
  }

  marks[marks.size - 1].push(:tail(floss, from_behind(thread.last_hole()), is_tidy))
  marks
}
