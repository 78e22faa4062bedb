// Works out the picture of the back from a plan.
import ../rules/cloth { Point }
import ../rules/floss { Floss }
import ../rules/plan { Plan, Skein }
import ../rules/stitch { Stitch }
import ../rules/thread { Carry, Thread }
import ../sketch/vector { Vector }
import ./marks { Mark }

// The hoop turns like a page, so left and right change places.
pub fn from_behind(point: Point) -> Vector { Vector { x: F64(-point.x), y: F64(point.y) } }

// What making a thread's `i`th stitch leaves on the back. The thread reaches its first stitch from
// a tail, and every other from the hole where it last went down, however near that is.
spec fn left_by(i: Int, stitches: [Stitch], floss: Floss, is_tucked: Bool) -> [Mark] {
  require 0 <= i < stitches.size

  (up, down) = (from_behind(stitches[i].up), from_behind(stitches[i].down))
  arrival = if i == 0 {
    Mark.tail(floss, up, is_tucked)
  } else {
    Mark.carry(floss, from_behind(stitches[i - 1].down), up)
  }

  if i == stitches.size - 1 { [arrival, Mark.tail(floss, down, is_tucked)] } else { [arrival] }
}

spec fn trail(stitches: [Stitch], floss: Floss, is_tucked: Bool) -> [[Mark]] {
  range_list(0, stitches.size).map(i => left_by(i, stitches, floss, is_tucked))
}

spec fn trails(skein: Skein, is_tucked: Bool) -> [[Mark]] {
  skein.threads.flat_map(thread => trail(thread.stitches(), skein.floss, is_tucked))
}

spec fn count_of_color(floss: Floss, stitches: [Stitch]) -> Int {
  stitches.filter(stitch => stitch.floss == floss).size
}

// Each color's stitches take that color's marks in turn.
spec fn is_dealt(
  all: [[Mark]],
  by_color: [[[Mark]]],
  stitches: [Stitch],
  followed: Floss?,
) -> Bool {
  all.size <= stitches.size and every i, marks in all {
    floss = stitches[i].floss
    if followed is none or followed == floss {
      identical(by_color.get(Int(floss))?.get(count_of_color(floss, stitches[..i])), some(marks))
    } else {
      marks.is_empty()
    }
  }
}

// For each stitch in the order of sewing, the marks that making it leaves on the back. With a
// `followed` color, the other colors leave none.
pub fn marks_by_stitch(plan: Plan, followed: Floss? = none) -> List<List<Mark>> {
  spec wanted = plan.skeins.map(skein => trails(skein, plan.habits.is_tidy))
  claim result.size == plan.stitches.size and is_dealt(result, wanted, plan.stitches, followed)

  // No mark is left over.
  claim every i, skein in plan.skeins {
    wanted[i].size == count_of_color(skein.floss, plan.stitches)
  }

  by_color = plan.skeins.map(skein => skein_marks(skein, plan.habits.is_tidy))
  deal(by_color, plan.stitches, followed)
}

fn deal(by_color: [List<List<Mark>>], stitches: [Stitch], followed: Floss?) -> List<List<Mark>> {
  claim result.size == stitches.size and is_dealt(result, by_color, stitches, followed)

  var taken = List.filled(Floss.all.size, 0)
  var all = List<List<Mark>>()
  for done, stitch in stitches {
    invariant every floss: Floss { taken[Int(floss)] == count_of_color(floss, stitches[..done]) }

    color = Int(stitch.floss)
    is_shown = followed is none or followed == stitch.floss
    all.push(if is_shown { by_color[color][taken[color]] } else { [] })
    taken[color] += 1
  }

  all
}

fn skein_marks(skein: Skein, is_tucked: Bool) -> List<List<Mark>> {
  claim identical(result, trails(skein, is_tucked))
  claim result.size == skein.threads.flat_map(thread => thread.stitches()).size

  skein.threads.flat_map(thread => thread_marks(thread, skein.floss, is_tucked))
}

fn thread_marks(thread: Thread, floss: Floss, is_tucked: Bool) -> List<List<Mark>> {
  claim identical(result, trail(thread.stitches(), floss, is_tucked))

  carries = thread.carries()
  List.filled_by(carries.size + 1, i => marks_at(i, carries, thread, floss, is_tucked))
}

fn marks_at(i: Int, carries: [Carry], thread: Thread, floss: Floss, is_tucked: Bool) -> List<Mark> {
  proved require carries == thread.carries() and 0 <= i <= carries.size
  claim identical(result, left_by(i, thread.stitches(), floss, is_tucked))

  arrival = if i == 0 {
    Mark.tail(floss, from_behind(thread.first_hole()), is_tucked)
  } else {
    Mark.carry(floss, from_behind(carries[i - 1].from), from_behind(carries[i - 1].to))
  }

  prove identical(arrival, left_by(i, thread.stitches(), floss, is_tucked)[0])
  if i < carries.size { return [arrival] }
  [arrival, :tail(floss, from_behind(thread.last_hole()), is_tucked)]
}
