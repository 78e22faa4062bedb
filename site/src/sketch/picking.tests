import ../rules/helpers { at, sewn }

test "the top stroke is picked, a direct hit beats a near miss, and bare cloth picks nothing" {
  across: List<Run> = [Run(sewn(at(-100, 0), at(100, 0)))]
  down: List<Run> = [Run(sewn(at(0, -100), at(0, 100)))]
  expect stroke_at(at(0, 0), 15.0, [across, down]) == 1
  expect stroke_at(at(8, 0), 15.0, [across, down]) == 0
  expect stroke_at(at(50, 16), 15.0, [across, down]) == 0
  expect stroke_at(at(50, 22), 15.0, [across, down]) is none
}
