import ./helpers { at, sewn }

test "with nothing on the front, the whole carry is bare" {
  expect Cover([]).bare_length(at(0, 0), at(300, 400)) == 500
  expect Cover([]).bare_length(at(0, 0), at(0, 1)) == 1
}

test "a carry along the back of a stitch is hidden" {
  cover = Cover([sewn(at(-300, -400), at(300, 400))])
  expect cover.bare_length(at(-150, -200), at(150, 200)) == 0
  expect cover.bare_length(at(150, 200), at(-150, -200)) == 0
}

test "the bare stretches of a carry are added up, whatever color hides the rest" {
  cover = Cover([sewn(at(5, 0), at(96, 0)), sewn(at(205, 0), at(296, 0), floss: :ivory)])
  expect cover.bare_length(at(0, 0), at(400, 0)) == 200
}

test "the corners of the grid can be filed and probed" {
  cover = Cover([sewn(at(-1000, -1000), at(1000, 1000), kind: :knot)])
  expect not cover.is_bare(at(-1000, -1000)) and not cover.is_bare(at(1000, 1000))
  expect cover.is_bare(at(1000, -1000))
}

test "a sliver between two stitches is bare, however thin" {
  cover = Cover([sewn(at(-50, 0), at(0, 0)), sewn(at(10, 0), at(60, 0))])
  expect cover.bare_length(at(0, 0), at(10, 0)) == 1
}

test "the longest carry can be measured behind the longest stitch" {
  cover = Cover([sewn(at(-1000, -1000), at(1000, 1000), kind: :knot)])
  expect cover.bare_length(at(-1000, -1000), at(1000, 1000)) == 0
  expect cover.bare_length(at(1000, -1000), at(-1000, 1000)) == 2829 - 24
}
