import ../rules/habits { Habits }
import ../rules/helpers { at, sewn }
import ../rules/run { Run }

test "the back is a mirror image, with a tail at each cut, in the order of sewing" {
  runs = [
    Run(sewn(at(10, 5), at(30, 5), floss: :sky)),
    Run(sewn(at(0, 100), at(20, 100), floss: :ink)),
    Run(sewn(at(200, 5), at(220, 5), floss: :sky)),
    Run(sewn(at(300, 100), at(320, 100), floss: :ink)),
  ]
  plan = Plan(runs, Habits { allowance: 50, is_tidy: false })
  expect marks_by_stitch(plan) == [
    [:tail(:sky, Vector { x: -10, y: 5 }, false)],
    [:tail(:ink, Vector { x: 0, y: 100 }, false), :tail(:ink, Vector { x: -20, y: 100 }, false)],
    [
      :carry(:sky, Vector { x: -30, y: 5 }, Vector { x: -200, y: 5 }),
      :tail(:sky, Vector { x: -220, y: 5 }, false),
    ],
    [
      :tail(:ink, Vector { x: -300, y: 100 }, false),
      :tail(:ink, Vector { x: -320, y: 100 }, false),
    ],
  ]
}

test "the shortest carry has its mark, and following a color leaves out only the others" {
  runs = [
    Run(sewn(at(10, 5), at(30, 5), floss: :sky)),
    Run(sewn(at(0, 100), at(20, 100), floss: :ink)),
    Run(sewn(at(31, 5), at(50, 5), floss: :sky)),
  ]
  expect marks_by_stitch(Plan(runs, Habits { allowance: 0, is_tidy: true }), followed: :sky) == [
    [:tail(:sky, Vector { x: -10, y: 5 }, true)],
    [],
    [
      :carry(:sky, Vector { x: -30, y: 5 }, Vector { x: -31, y: 5 }),
      :tail(:sky, Vector { x: -50, y: 5 }, true),
    ],
  ]
}
