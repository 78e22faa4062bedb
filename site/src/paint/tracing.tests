import ../rules/helpers { at, sewn }

test "each stitch but a knot is a line from hole to hole" {
  stitches = [
    sewn(at(-10, 5), at(30, -8)),
    sewn(at(0, 0), at(4, 0), kind: :knot),
    sewn(at(1, 2), at(3, 4), kind: :satin),
  ]
  expect stitch_lines(stitches) == "M-10 5L30 -8M1 2L3 4"
}

test "the rough shape joins the squares of a row, however many stitches pass through them" {
  stitches = [sewn(at(-30, 5), at(30, 5)), sewn(at(101, -1), at(105, -1), kind: :knot)]
  expect rough_shape(stitches) == "M-40 0h80v20h-80zM100 -20h20v20h-20z"
  expect rough_shape(stitches[..] + stitches) == rough_shape(stitches)
}
