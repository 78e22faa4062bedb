import ../samples { knot_and_long_line, poppy_butter_poppy, thirteen_knots, two_lines }
import ../sketch/needlework { runs_of }
import ../sketch/patterns { sprig }
import ../sketch/stroke { Stroke }
import ./habits { Habits }

const usual = Habits { allowance: 100, is_tidy: false }

fn steps_for(strokes: [Stroke], habits: Habits) -> List<Step> {
  steps_of(Plan(strokes.flat_map(stroke => runs_of(stroke)), habits))
}

// Each step's count of stitches, its new thread, and whether it fastens off.
fn outline(strokes: [Stroke], habits: Habits) -> List<(Int, Int?, Bool)> {
  steps_for(strokes, habits).map(step => (step.stitches.size, step.new_thread_mm, step.fastens_off))
}

test "each thread of a piece in one color is a step" {
  expect outline(thirteen_knots(), Habits { ..usual, longest_cm: 25 }) == [(13, 250, true)]
  expect outline(thirteen_knots(), Habits { ..usual, longest_cm: 24 })
    == [(12, 233, true), (1, 43, true)]
  expect outline(two_lines(), Habits { ..usual, longest_cm: 20 })
    == [(20, 147, true), (20, 147, true)]
  expect outline(knot_and_long_line(), Habits { ..usual, longest_cm: 20 })
    == [(26, 198, true), (29, 200, true), (8, 76, true)]
}

test "a thread waits while another color is sewn, unless it's cut" {
  expect outline(poppy_butter_poppy(), usual) == [(1, 66, false), (1, 43, true), (1, none, true)]
  expect outline(poppy_butter_poppy(), Habits { ..usual, allowance: 0 })
    == [(1, 43, true), (1, 43, true), (1, 43, true)]
}

test "each new thread has the spare, and one that's picked up doesn't get it again" {
  habits = Habits { ..usual, spare_cm: 8 }
  expect outline(poppy_butter_poppy(), habits) == [(1, 146, false), (1, 123, true), (1, none, true)]
  expect outline(poppy_butter_poppy(), Habits { ..habits, allowance: 0 })
    == [(1, 123, true), (1, 123, true), (1, 123, true)]
}

test "the sprig's steps, as drawn, tidied and with the shortest thread" {
  expect steps_for(sprig(), usual).size == 49
  expect steps_for(sprig(), Habits { ..usual, is_tidy: true }).size == 66
  expect steps_for(sprig(), Habits { ..usual, longest_cm: 20 }).size == 103
}

expect steps_for([], usual).is_empty()
