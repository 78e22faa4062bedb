import ./habits { Allowance, Longest, Spare }
import ./helpers { at, dash, sewn }

test "each color's length is its stitches, its carries and two tails for each thread" {
  runs = [
    dash(0, floss: :sky),
    dash(-300, floss: :ink),
    dash(100, floss: :sky),
    dash(-500, floss: :ink),
  ]
  plan = Plan(runs, Habits { allowance: 50, is_tidy: false })
  expect plan.skein(:sky).front_length() == 40 and plan.skein(:sky).back_length() == 80 + 300
  expect plan.skein(:ink).front_length() == 40 and plan.skein(:ink).back_length() == 600
  expect plan.skein(:wine).length() == 0
  expect plan.length() == 420 + 640
}

test "tidying saves thread by sewing neighbors together" {
  runs = [0, 400, 100, 300, 200].map(x => dash(x, floss: :sky))
  expect Plan(runs, Habits { allowance: 0, is_tidy: false }).length()
    == 100 + 300 + 380 + 320 + 180 + 120
  expect Plan(runs, Habits { allowance: 0, is_tidy: true }).length() == 100 + 300 + 4 * 80
}

test "tidying keeps the drawn order where the nearest run leads the wrong way" {
  runs = [0, -70, 60, 120, 180].map(x => dash(x, floss: :sky))
  plan = Plan(runs, Habits { allowance: 0, is_tidy: true })
  expect plan.turns == drawn_order(runs) and nearest_first(runs) != drawn_order(runs)
}

// Cutting the first carry leaves room for all but one of the knots, which then needs a third
// thread.
test "where tidying would take more thread, the route stays as it was untidied" {
  runs = [-600, -280, -250, -220, -190, -160, -130, -100, 100, 130, 160, 190].map(
    x => Run(sewn(at(x, 0), at(x, 4), floss: :sky, kind: :knot))
  )
  habits = Habits { allowance: 100, is_tidy: true, longest_cm: 20 }
  (tidy, untidy) = (Plan(runs, habits), Plan(runs, habits.untidied()))
  expect shorter_way(runs, Cover(front_of(runs)), habits).length() > untidy.length()
  expect tidy.skeins == untidy.skeins and tidy.habits.is_tidy and tidy.saving_mm == 0
}

// Cutting this carry of 80 mm takes two tails and one more spare.
test "tidying counts the spare of each thread that it adds" {
  runs = [dash(-400, floss: :sky), dash(420, floss: :sky)]
  for (spare, threads, saving) in [(0, 2, 50), (4, 2, 10), (5, 1, 0), (6, 1, 0)] {
    plan = Plan(runs, Habits { allowance: 0, is_tidy: true, spare_cm: spare })
    expect plan.skein(:sky).threads.size == threads and plan.saving_mm == saving
  }
}

type Place = Int where -9 <= it <= 9

test "tidying never takes more thread" (
  dashes: List<(Place, Bool)>,
  allowance: Allowance,
  longest_cm: Longest,
  spare_cm: Spare,
) {
  runs =
    dashes.map(((place, is_dark)) => dash(place * 60, floss: if is_dark { :ink } else { :sky }))
  tidy = Plan(runs, Habits { allowance, is_tidy: true, longest_cm, spare_cm })
  untidy = Plan(runs, Habits { allowance, is_tidy: false, longest_cm, spare_cm })
  expect tidy.length() <= untidy.length()
  expect tidy.saving_mm == untidy.needed_mm() - tidy.needed_mm() and tidy.saving_mm >= 0
}
