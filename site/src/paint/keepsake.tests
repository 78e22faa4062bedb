import ../rules/habits { Habits }
import ../rules/helpers { at, sewn }
import ../rules/run { Run }
import ../samples { two_lines }
import ../sketch/needlework { runs_of }

test "the captions give the length that's needed of each color, with the longest first" {
  runs = [
    Run(sewn(at(0, 0), at(90, 0), floss: :sky)),
    Run(sewn(at(0, 100), at(20, 100), floss: :ink)),
    Run(sewn(at(300, 100), at(321, 100), floss: :ink)),
  ]

  // Sky has more on the front, but ink is cut, and has four tails.
  expect captions(Plan(runs, Habits { allowance: 0, is_tidy: false }))
    == [(:ink, "Ink, 6.5 cm"), (:sky, "Sky, 3.9 cm")]
}

test "a caption has the spare" {
  runs = two_lines().flat_map(stroke => runs_of(stroke))
  expect captions(Plan(runs, Habits { allowance: 100, is_tidy: false, spare_cm: 10 }))
    == [(:sage, "Sage, 37.3 cm")]
}
