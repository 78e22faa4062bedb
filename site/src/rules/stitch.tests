import ./helpers { at, sewn }

test "a stitch covers the cloth within its reach, and has round ends" {
  stitch = sewn(at(0, 0), at(40, 30))
  expect stitch.covers(at(20, 15)) and stitch.covers(at(18, 19)) and stitch.covers(at(43, 33))
  expect not stitch.covers(at(17, 19)) and not stitch.covers(at(44, 33))
  expect stitch.covers(at(-3, -3)) and not stitch.covers(at(-3, -4))
}

test "a knot takes more thread than the distance between its holes" {
  expect sewn(at(0, 0), at(3, 4)).length() == 5
  expect sewn(at(0, 0), at(3, 4), kind: :knot).length() == 125
}
